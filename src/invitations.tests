// An invitation ends when the manager who sent it is disabled or demoted.
import test_tabs { css }
import server/scenarios { TestClient, anonymous, checkpoint, kill, start }
import ./account { mailed_code, signed_in }
import ./main { play }
import ./people { invited }
import ./reset
import ./roles { Role }
import ./state { UserName }

with scenarios

// Returns the code in the link that's mailed to `mailbox`.
fn invite(sender: TestClient, name: UserName, mailbox: Str, role: Role = :developer) -> Text {
  since = checkpoint()
  sender.send(Server.people.invite(name, "{mailbox}@example.com", role))
  mailed_code(mailbox, since)
}

// Follows a link, and returns whether that let them in.
fn lets_in(code: Str) -> Bool {
  status = anonymous().post_call(Server.reset.set_password(code, "a-password")).status()
  expect status is 200 | 400
  status == 200
}

fn listed(manager: TestClient) -> List<Text> {
  manager.send(Server.people.list()).map(person => copy person.name)
}

test "disabling a manager withdraws their invitations for good, and no others" with test_tabs {
  play(() => {
    (manager, (eve, _)) = (signed_in("manager"), invited("eve", :manager))
    bots = invite(eve, "Build bot", "bot", role: :manager)
    expect lets_in(invite(eve, "Cy", "cy"))
    vis = invite(manager, "Vi", "vi", role: :viewer)
    if each(false, true) {
      kill()
      start([])
    }

    tab = manager.open_tab("/people")
    tab.click("Disable eve@example.com")
    expect not lets_in(bots)
    expect tab.is_visible("eve is disabled, so the invitation to Build bot was withdrawn.")
    expect listed(manager) == ["Release manager", "eve", "Cy", "Vi"]
    expect not tab.has_text(css("tbody"), "Build bot")

    tab.click("Enable eve@example.com")
    expect not lets_in(bots) and lets_in(vis)
    expect signed_in("cy").send(Server.account.me()).role is :developer
    expect lets_in(invite(manager, "Build bot", "bot", role: :manager))
  })
}

test "demoting a manager withdraws the invitations that they were the last to send" with test_tabs {
  play(() => {
    (manager, (eve, _)) = (signed_in("manager"), invited("eve", :manager))
    cys = invite(eve, "Cy", "cy")
    _ = invite(eve, "Vi", "vi")
    vis = invite(manager, "Vi", "vi")

    (tab, role) = (manager.open_tab("/people"), each("Deputy", "Manager"))
    tab.click("Role of eve@example.com")
    tab.click(css("[role=option]", text: role))
    expect lets_in(cys) == (role == "Manager") and lets_in(vis)
    expect tab.screen()
        .contains("eve is no longer a manager, so the invitation to Cy was withdrawn.")
      == (role == "Deputy")
  })
}
