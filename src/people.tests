import test_tabs { css }
import server/scenarios { TestClient, anonymous, checkpoint, kill, start }
import ./account
import ./main { play }
import ./people
import ./reset
import ./team { id_of, invited, mailed_code, signed_in }

test "a manager invites another, demotes them, and disables them" with scenarios, test_tabs {
  play(() => {
    (office, since) = (signed_in("manager").open_tab("/account"), checkpoint())
    office.click("People")
    office.type("Their name", "ann")
    office.type("Their email", "ann@example.com")
    office.type("Their role", "Manager")
    office.click("Invite")
    anonymous().send(Server.reset.set_password(mailed_code("ann", since), "a-password"))

    ann = signed_in("ann")
    office.reload()
    expect ann.send(Server.people.list()).size == 2
    office.click("Role of ann@example.com")
    office.click(css("[role=option]", text: "Developer"))
    expect ann.send(Server.people.list()) fails e and e.kind is :forbidden
    office.click("Disable ann@example.com")
    expect ann.send(Server.people.list()) fails e and e.kind is :signed_out
  })
}

test "a deputy can't invite anyone, promote themselves or disable the manager" with scenarios {
  play(() => {
    (ann, manager) = (invited("ann", :deputy), signed_in("manager"))
    (ann_id, manager_id) = (id_of(manager, "ann"), id_of(manager, "manager"))
    inviting = Server.people.invite("cy", "cy@example.com", :viewer)
    expect ann.send(inviting) fails e and e.kind is :forbidden
    expect ann.send(Server.people.set_role(ann_id, :manager)) fails e and e.kind is :forbidden
    expect ann.send(Server.people.set_disabled(manager_id, true)) fails e and e.kind is :forbidden
  })
}

test "a manager can disable another, even the first, but not themselves" with scenarios {
  play(() => {
    (ann, first) = (invited("ann", :manager), signed_in("manager"))
    _ = ann.send(Server.people.set_disabled(id_of(ann, "manager"), true))
    expect first.send(Server.people.list()) fails e and e.kind is :signed_out
    expect ann.send(Server.people.set_disabled(id_of(ann, "ann"), true)) fails e
      and e.kind is :forbidden
  })
}

test "an invitation that's withdrawn lets nobody in" with scenarios {
  play(() => {
    (manager, since) = (signed_in("manager"), checkpoint())
    manager.send(Server.people.invite("ann", "ann@example.com", :manager))
    code = mailed_code("ann", since)
    manager.send(Server.people.withdraw(id_of(manager, "ann")))

    expect anonymous().send(Server.reset.set_password(code, "a-password")) fails e
      and e.kind is :invalid
    expect anonymous().send(Server.account.sign_in("ann@example.com", "a-password")) fails e
      and e.message == "Those details don't match an account."
    expect manager.send(Server.people.list()).size == 1
  })
}

test "a manager whom the settings add later gets a name of their own" with scenarios {
  play(() => {
    kill()
    start(["ADMIN_EMAIL=second@example.com"])
    expect signed_in("second").send(Server.people.list()).map(person => copy person.name)
      == ["Release manager", "Release manager 2"]
  })
}

test "a name that's taken is explained, to a manager who invites and to someone who renames"
    with scenarios, test_tabs {
  play(() => {
    tab = invited("ann", :manager).open_tab("/people")
    tab.type("Their name", "release  Manager")
    tab.type("Their email", "bo@example.com")
    tab.click("Invite")
    expect tab.is_visible("Release manager is already listed.") and tab.count(css("tbody tr")) == 2

    tab.visit("/account")
    tab.type("Your name", "Release manager")
    tab.click("Change name")
    expect tab.has_text(css("main"), "Release manager is already listed.")
  })
}
