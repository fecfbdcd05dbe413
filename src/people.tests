import test_tabs { css }
import server/scenarios { anonymous, checkpoint }
import ./main { play }
import ./people
import ./reset
import ./scenes/staff { id_of, joined, joined_with_id, mailed_code, signed_in }

test "a manager invites someone as a clerk, demotes them, and disables them"
    with scenarios, test_tabs {
  play(() => {
    (office, since) = (signed_in("admin").open_tab("/account"), checkpoint())
    office.click("People")
    office.click("Invite someone")
    office.type("Their name", "ann")
    office.type("Their email", "ann@example.com")
    office.type("Their role", "clerk")
    office.click("Invite")
    anonymous().send(Server.reset.set_password(mailed_code("ann", since), "a-password"))

    ann = signed_in("ann")
    expect ann.send(Server.people.list()).size == 2
    office.click("Change ann@example.com")
    office.click("Make attendant")
    expect ann.send(Server.people.list()) fails e and e.kind is :forbidden
    office.click("Change ann@example.com")
    office.click("Disable")
    expect ann.send(Server.people.list()) fails e and e.kind is :signed_out
  })
}

test "a clerk can't give a role, or change their equals or a manager" with scenarios {
  play(() => {
    (ann, _) = (joined("ann", :clerk), joined("bo", :clerk))
    inviting = Server.people.invite("cy", "cy@example.com", :clerk)
    expect ann.send(inviting) fails e and e.kind is :forbidden
    for person in ann.send(Server.people.list()) {
      expect ann.send(Server.people.set_disabled(person.id, true)) fails e and e.kind is :forbidden
    }
  })
}

test "a manager can disable another, even the first, but not themselves" with scenarios {
  play(() => {
    ((ann, ann_id), first) = (joined_with_id("ann", :manager), signed_in("admin"))
    ann.send(Server.people.set_disabled(id_of(ann, "admin"), true))
    expect first.send(Server.people.list()) fails e and e.kind is :signed_out
    expect ann.send(Server.people.set_disabled(ann_id, true)) fails e and e.kind is :forbidden
  })
}

test "a clerk withdraws an invitation, and its invitee leaves the list" with scenarios, test_tabs {
  play(() => {
    tab = joined("Cleo", :clerk).open_tab("/people")
    tab.click("Invite someone")
    tab.type("Their name", "Dee")
    tab.type("Their email", "dee@example.com")
    tab.click("Invite")
    expect tab.has_text(css("tbody tr", showing: "Dee"), "Invited")
      and tab.count(css("tbody tr")) == 3

    tab.click("Change dee@example.com")
    tab.click("Withdraw the invitation")
    expect not tab.has_text(css("tbody"), "Dee") and tab.count(css("tbody tr")) == 2
  })
}
