import test_tabs
import server/scenarios { anonymous, checkpoint }
import ./helpers { id_of, invited, joined, mailed_code, play, signed_in }
import ./preferences
import ./reset

test "a manager invites someone as a host, demotes them, and disables them"
    with scenarios, test_tabs {
  play(() => {
    (office, since) = (signed_in("manager").open_tab("/account"), checkpoint())
    office.click("People")
    office.click("Invite someone")
    office.type("Their name", "ann")
    office.type("Their email", "ann@example.com")
    office.type("Their role", "host")
    office.click("Invite")
    anonymous().send(Server.reset.set_password(mailed_code("ann", since), "a-password"))

    ann = signed_in("ann")
    expect ann.send(Server.account.me())?.role == :host
    for label in ["Change ann@example.com", "Make customer", "Go ahead"] { office.click(label) }
    expect ann.send(Server.preferences.mine()) fails e and e.kind is :forbidden
    for label in ["Change ann@example.com", "Disable", "Go ahead"] { office.click(label) }
    expect ann.send(Server.preferences.mine()) fails e and e.kind is :signed_out
  })
}

test "a host can't invite anyone, give a role or disable an account" with scenarios {
  play(() => {
    ((ann, ann_id), (_, bo_id)) = (invited("ann", :host), invited("bo"))
    inviting = Server.people.invite("cy", "cy@example.com", :customer)
    expect ann.send(inviting) fails e and e.kind is :forbidden
    expect ann.send(Server.people.set_role(ann_id, :manager)) fails e and e.kind is :forbidden
    expect ann.send(Server.people.set_disabled(bo_id, true)) fails e and e.kind is :forbidden
  })
}

test "a manager can disable another, even the first, but not themselves" with scenarios {
  play(() => {
    ((ann, ann_id), first) = (invited("ann", :manager), signed_in("manager"))
    ann.send(Server.people.set_disabled(id_of(ann, "manager"), true))
    expect first.send(Server.people.list()) fails e and e.kind is :signed_out
    expect ann.send(Server.people.set_disabled(ann_id, true)) fails e and e.kind is :forbidden
  })
}

// That would change their role without dealing with their calls.
test "someone who has an account can't be invited again" with scenarios {
  play(() => {
    (ann, _) = invited("ann", :host)
    inviting = Server.people.invite("ann", "ann@example.com", :customer)
    expect signed_in("manager").send(inviting) fails _
    expect ann.send(Server.account.me())?.role == :host
  })
}

test "an invitation that's withdrawn ends its link, and frees its address" with scenarios {
  play(() => {
    (manager, since) = (signed_in("manager"), checkpoint())
    manager.send(Server.people.invite("jo", "jo@example.com", :host))
    code = mailed_code("jo", since)
    manager.send(Server.people.withdraw(id_of(manager, "jo")))
    expect anonymous().send(Server.reset.set_password(code, "a-password")) fails e
      and e.message == "This link has been used or has expired."
    expect manager.send(Server.people.list()).map(it => it.email) == ["manager@example.com"]
    expect joined("jo").send(Server.account.me())?.role == :customer
  })
}
