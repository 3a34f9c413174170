// An invitation ends when the manager who sent it is disabled or demoted.
import sim { Sim }
import tasks
import test_tabs { css }
import server/scenarios { TestClient, anonymous, checkpoint, kill, start, wait }
import ./account
import ./main { play, play_with_upgrades }
import ./people
import ./reset
import ./roles { Role }
import ./state { UserName }
import ./team { id_of, invite, invited, mailed_code, signed_in }

with scenarios

// Follows a link, and returns whether that let them in.
fn lets_in(code: Str) -> Bool {
  status = anonymous().post_call(Server.reset.set_password(code, "a-password")).status()
  expect status is 200 | 400
  status == 200
}

fn listed(manager: TestClient) -> List<Text> {
  manager.send(Server.people.list()).map(person => copy person.name)
}

test "disabling a manager withdraws their invitations for good, and no others" with test_tabs {
  play(() => {
    (manager, eve) = (signed_in("manager"), invited("eve", :manager))
    bots = invite(eve, "Build bot", "bot", role: :manager)
    expect lets_in(invite(eve, "Cy", "cy"))
    vis = invite(manager, "Vi", "vi", role: :viewer)
    if each(false, true) {
      kill()
      start([])
    }

    tab = manager.open_tab("/people")
    tab.click("Disable eve@example.com")
    expect not lets_in(bots)
    expect tab.is_visible("eve is disabled, so the invitation to Build bot was withdrawn.")
    expect listed(manager) == ["Release manager", "eve", "Cy", "Vi"]
    expect not tab.has_text(css("tbody"), "Build bot")

    tab.click("Enable eve@example.com")
    expect not lets_in(bots) and lets_in(vis)
    expect signed_in("cy").send(Server.account.me()).role is :developer
    expect lets_in(invite(manager, "Build bot", "bot", role: :manager))
  })
}

test "demoting a manager withdraws the invitations that they were the last to send" with test_tabs {
  play(() => {
    (manager, eve) = (signed_in("manager"), invited("eve", :manager))
    cys = invite(eve, "Cy", "cy")
    _ = invite(eve, "Vi", "vi")
    vis = invite(manager, "Vi", "vi")

    (tab, role) = (manager.open_tab("/people"), each("Deputy", "Manager"))
    tab.click("Role of eve@example.com")
    tab.click(css("[role=option]", text: role))
    expect lets_in(cys) == (role == "Manager") and lets_in(vis)
    expect tab.screen()
        .contains("eve is no longer a manager, so the invitation to Cy was withdrawn.")
      == (role == "Deputy")
  })
}

test "a demoted manager's link stays dead when the same guest is invited again" {
  play(() => {
    (manager, eve) = (signed_in("manager"), invited("eve", :manager))
    eves = invite(eve, "Build bot", "bot", role: :manager)
    _ = manager.send(Server.people.set_role(id_of(manager, "eve"), :deputy))
    managers = invite(manager, "Build bot", "bot", role: :viewer)
    expect not lets_in(eves) and lets_in(managers)
    me = signed_in("bot").send(Server.account.me())
    expect me.name == "Build bot" and me.role is :viewer
  })
}

test "an invitation with no recorded sender goes with any manager, and with nobody else"
    with test_tabs {
  play_with_upgrades(() => {
    (manager, _, _) = (signed_in("manager"), invited("eve", :manager), invited("dee", :deputy))
    (bos, cys) = (invite(manager, "Bo", "bo", role: :manager), invite(manager, "Cy", "cy"))
    _ = invite(manager, "Vi", "vi")
    start([])
    vis = invite(manager, "Vi", "vi")

    for id in [id_of(manager, "dee"), id_of(manager, "bo")] {
      expect manager.send(Server.people.set_role(id, :viewer)).is_empty()
      expect manager.send(Server.people.set_disabled(id, true)).is_empty()
    }

    expect manager.send(Server.people.set_role(id_of(manager, "eve"), :manager)).is_empty()
    tab = manager.open_tab("/people")
    if each(true, false) {
      tab.click("Disable eve@example.com")
    } else {
      tab.click("Role of eve@example.com")
      tab.click(css("[role=option]", text: "Viewer"))
    }

    expect tab.screen().contains("so the invitations to Bo, Cy were withdrawn.")
    expect not lets_in(bos) and not lets_in(cys) and lets_in(vis)
    expect listed(manager) == ["Release manager", "eve", "dee", "Vi"]
  })
}

test "asking for a lost link doesn't free an invitation from its sender" {
  play(() => {
    (manager, eve) = (signed_in("manager"), invited("eve", :manager))
    eve_id = id_of(manager, "eve")
    _ = invite(eve, "Build bot", "bot", role: :manager)
    wait(1h)
    since = checkpoint()
    anonymous().send(Server.reset.send_link("bot@example.com"))
    code = mailed_code("bot", since)
    expect manager.send(Server.people.set_disabled(eve_id, true)) == ["Build bot"]
    expect not lets_in(code)
  })
}

// A link that was mailed, and whether it should still let its guest in.
data Link { guest: UserName, sender: Text, code: Text, works: Bool = true }

const guests: List<UserName> = ["ann", "bo", "cy"]

test "a link works just if it's the newest, and its sender has been a manager ever since" (
  _seed: sim.Seed,
) {
  set_time_limit(5m)
  play(() => {
    (manager, _, _) = (signed_in("manager"), invited("eve", :manager), invited("max", :manager))
    others = [("eve", id_of(manager, "eve")), ("max", id_of(manager, "max"))]
    var links = List<Link>(), accepted = List<UserName>()
    for _ in 0..10 {
      (name, id) = sim.one_of(others)
      match Sim.below(8) {
        0..=3 => {
          (guest, sender) = (sim.one_of(guests), if Sim.below(4) == 0 { "manager" } else { name })
          if accepted.has(guest) { continue }
          code = invite(signed_in(sender), guest, guest, role: sim.one_of(Role.all))
          for edit link in links { link.works = link.works and link.guest != guest }
          links.push(Link { guest, sender, code })
        }
        4 | 5 => {
          role = sim.one_of(Role.all)
          is_disabling = Sim.below(2) == 0
          if is_disabling {
            _ = manager.send(Server.people.set_disabled(id, true))
          } else {
            _ = manager.send(Server.people.set_role(id, role))
          }

          for edit link in links {
            if link.sender == name and (is_disabling or role is not :manager) { link.works = false }
          }

          _ = manager.send(Server.people.set_disabled(id, false))
          _ = manager.send(Server.people.set_role(id, :manager))
        }
        6 if not links.is_empty() => {
          edit link = links[Sim.below(links.size)]
          expect lets_in(link.code) == link.works
          if link.works { accepted.push(link.guest) }
          link.works = false
        }
        else => {
          kill()
          start([])
        }
      }

      expected = guests.filter(it => accepted.has(it) or links.any(l => l.guest == it and l.works))
      expect listed(manager)[3..].sorted() == expected.map(it => Text(it))
    }

    for link in links { expect lets_in(link.code) == link.works }
  })
}

test "an invitation that races with its sender's removal is either accepted first or withdrawn" (
  _seed: sim.Seed,
) {
  set_time_limit(5m)
  play(() => {
    (manager, eve) = (signed_in("manager"), invited("eve", :manager))
    eve_id = id_of(manager, "eve")
    (code, is_disabling) = (invite(eve, "Cy", "cy"), Sim.below(2) == 0)
    are_saved = simulate(only: [], () => tasks.map_index(3, i => match i {
      0 => lets_in(code)
      1 => eve.post_call(Server.people.invite("Bot", "bot@example.com", :manager)).status() == 200
      _ if is_disabling =>
        manager.post_call(Server.people.set_disabled(eve_id, true)).status() == 200
      else => manager.post_call(Server.people.set_role(eve_id, :deputy)).status() == 200
    }))

    expect are_saved[2] and manager.send(Server.people.list()).all(it => not it.is_invited)
    expect listed(manager).has("Cy") == are_saved[0]
  })
}

test "a manager and their invitations go in one step, even if the server crashes" {
  set_time_limit(5m)
  play(() => {
    (manager, eve) = (signed_in("manager"), invited("eve", :manager))
    eve_id = id_of(manager, "eve")
    code = invite(eve, "Build bot", "bot", role: :manager)
    _ = simulate(() => manager.post_call(Server.people.set_disabled(eve_id, true)))
    expect lets_in(code) == manager.send(Server.people.list()).all(it => not it.is_disabled)
  })
}
