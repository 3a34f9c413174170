// Scenes run the real main on a simulated network, disk and clock.
import server/rules
import server/scenarios

// Starts the server and runs a scene.
pub fn play(scene: fn()) { scenarios.run(main, settings: scene_settings(), scene) }

// Here each restart leaves the invitations as an earlier build saved them, with no senders.
pub fn play_with_upgrades(scene: fn()) {
  scenarios.run(forget_inviters_and_start, settings: scene_settings(), scene)
}

fn forget_inviters_and_start() -> u8 {
  forget_inviters() catch e { panic("the store should open: {e}") }
  main()
}

fn forget_inviters() {
  with saved_state.Store = database.open(state.store_options) {
    database.change(rules.no_caller(), (db, _) => {
      for id in db.inviters.all().keys() { db.inviters.remove(id) }
    })

    database.close()
  }
}

fn scene_settings() -> List<Text> {
  [
    "ADMIN_EMAIL=manager@example.com",
    "ADMIN_PASSWORD=a-password",
    "SMTP={scenarios.mail_relay_address("smtp")}",
    "MAIL_FROM=app@example.com",
    "SITE_URL=https://app.example",
  ]
}
