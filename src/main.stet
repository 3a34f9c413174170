// Starts the server, which embeds the built page. Its settings are HOST, PORT, HOSTS, DATA,
// STET_BEHIND_PROXY, ADMIN_EMAIL, ADMIN_PASSWORD and those in mail_settings.stet.

import cores
import settings
import system
import server/backend
import server/built_page
import server/compression
import server/config
import server/earlier_pages
import server/http
import server/saved_state
import ./acceptances
import ./approvals
import ./declarations
import ./people
import ./routes
import ./state { database }
import ./withdrawals

// Nobody approves a release that has changed since they saw it. Every change to the store passes
// through `rules`, so one that saves an approval has to be the work of `approvals.approve`, and the
// review that it was given has to fit the draft.
claim before state.State.rules(was, now, _) {
  now.has_same_approvals(was)
    or any approvals.approve(id: id, seen: seen, ticked: ticked) returned _ {
      now.has_approved_as_seen(was, id, seen.value, ticked)
    }
}

// That review is always the caller's, since nothing but its own route calls it.
claim never uses approvals.approve except [routes.add_approval_route]

// In the same way, a release is only corrected, withdrawn or reinstated on effects that the caller
// saw.
claim before state.State.rules(was, now, _) {
  now.has_same_acceptances(was) or any acceptances.accept(id: id, seen: seen) returned _ {
    now.has_accepted_as_seen(was, id, seen.value)
  }
}

claim before state.State.rules(was, now, _) {
  now.has_same_withdrawals(was)
    or any withdrawals.decide(id: id, action: action, seen: seen) returned _ {
      now.has_withdrawn_as_seen(was, id, action, seen.value)
    }
}

claim never uses acceptances.accept except [routes.add_acceptance_route]
claim never uses withdrawals.decide except [routes.add_withdrawal_route]

// A draft takes a correction only when someone asks, for just the kinds that they chose, and as
// they were shown it. Only an edit of one kind changes what a saved release says in any other way.
claim before state.State.rules(was, now, _) {
  now.has_same_declarations(was)
    or (any declarations.set(release_id: id, kind_id: kind_id) returned _ {
      now.differs_only_in_declaration(was, id, kind_id)
    })
    or (any declarations.use_correction(release_id: id, seen: seen) returned _ {
      now.has_used_just(was, id, [seen.value])
    })
    or any approvals.approve(id: id, ticked: ticked) returned _ {
      now.has_used_just(was, id, ticked)
    }
}

claim never uses declarations.set except [routes.add_declaration_routes]
claim never uses declarations.use_correction except [routes.add_declaration_routes]

fn main() {
  system.private_file_modes()  // so that this machine's other users can't read what it saves
  host = settings.host("HOST") else "127.0.0.1"
  port = settings.port("PORT") else 8080
  routes.config().validate(host)  // so that a bad setting stops it before it upgrades the data
  var page = built_page.load()
  with saved_state.Store = database.open(state.store_options) {
    // After a deploy, a returning visitor then downloads only what has changed in the scripts.
    earlier_pages.remember(edit page, database.upload_folder().path)
    people.add_first_manager()

    // Up to four cores serve requests. They share what's provided above, and each has its own
    // copy of anything that's created inside this call (stet doc SERVICE.cores).
    cores.each(config.core_count(port), _ => {
      http.serve(
        host,
        port,
        routes.config(),
        routes.identify,
        backend.error_response,
        store: database.upkeep(),
        router => {
          routes.add(edit router)

          router.public_page("GET /*", page)
          router.health("/healthz", () => true)
        },
        order: compression.Gzipped(),
      )
    })
  }
}
