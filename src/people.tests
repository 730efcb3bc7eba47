import test_tabs { open_tab }
import server/scenarios { anonymous, checkpoint }
import ./account
import ./account_helpers { account_id, invited, joined, mailed_code, signed_in }
import ./main { play }
import ./reset

test "an admin invites a sourcing manager, demotes them, and disables them"
    with scenarios, test_tabs {
  play(() => {
    (office, since) = (signed_in("admin").open_tab("/"), checkpoint())
    office.click("People")
    office.click("Invite a colleague")
    office.type("Their name", "ann")
    office.type("Their email", "ann@example.com")
    office.type("Their role", "manager")
    office.click("Invite")
    anonymous().send(Server.reset.set_password(mailed_code("ann", since), "a-password"))

    ann = signed_in("ann")
    expect ann.send(Server.people.list()).size == 2
    office.click("Change ann@example.com")
    office.click("Change to supplier")
    expect ann.send(Server.people.list()) fails e and e.kind is :forbidden
    office.click("Change ann@example.com")
    office.click("Disable")
    expect ann.send(Server.people.list()) fails e and e.kind is :signed_out
  })
}

test "an admin is asked before a supplier is shown the whole chain" with scenarios, test_tabs {
  play(() => {
    (mill, office) = (joined("mill"), signed_in("admin").open_tab("/people"))
    office.click("Change mill@example.com")
    office.click("Change to sourcing manager")
    is_confirmed = each(true, false)
    office.click(if is_confirmed { "Let them" } else { "Cancel" })
    expect mill.send(Server.account.me()).is_staff == is_confirmed
  })
}

test "staff can't give a role, or change their equals or an admin" with scenarios {
  play(() => {
    ((ann, _), _) = (invited("ann", :manager), invited("bo", :manager))
    inviting = Server.people.invite("cy", "cy@example.com", :manager)
    expect ann.send(inviting) fails e and e.kind is :forbidden
    for person in ann.send(Server.people.list()) {
      expect ann.send(Server.people.set_disabled(person.id, true)) fails e and e.kind is :forbidden
    }
  })
}

test "an admin can disable another, even the first, but not themselves" with scenarios {
  play(() => {
    ((ann, ann_id), first) = (invited("ann", :admin), signed_in("admin"))
    ann.send(Server.people.set_disabled(account_id(ann, "admin"), true))
    expect first.send(Server.people.list()) fails e and e.kind is :signed_out
    expect ann.send(Server.people.set_disabled(ann_id, true)) fails e and e.kind is :forbidden
  })
}
