import test_tabs { css, open_tab }
import server/scenarios { anonymous, becomes_true, checkpoint, wait }
import ./item { Report }
import ./main { play }
import ./people
import ./reports
import ./scenes/clock { march }
import ./scenes/resort { open_resort }
import ./scenes/screens { sign_in_by_form }
import ./scenes/staff { id_of, joined, signed_in }

test "signing in takes the right password, which its owner can change" with scenarios, test_tabs {
  play(() => {
    (_, tab) = (joined("ann"), open_tab("/"))
    sign_in_by_form(tab, "ann", "a-wrong-one")
    expect tab.is_visible("Those details don't match an account.")
    sign_in_by_form(tab, "ann", "a-password")
    tab.visit("/account")
    tab.type("Current password", "a-password")
    tab.type("New password", "another-password")
    tab.click("Change password")
    expect tab.is_visible("Your password has been changed.")
  })
}

test "a stranger can't join, with a code or without one, and isn't mailed one" with scenarios {
  play(() => {
    since = checkpoint()
    joining = Server.account.join("Bo", "bo@example.com", "a-password", each(none, "", "123456"))
    expect anonymous().send(joining) fails e
      and e.kind is :forbidden
      and e.message == "You need an invitation to join."
    wait(1m)
    expect since.outgoing_calls("MAIL bo@example.com").is_empty()
    expect anonymous().send(Server.account.sign_in("bo@example.com", "a-password")) fails _
  })
}

test "the first manager gives themselves a name" with scenarios, test_tabs {
  play(() => {
    manager = signed_in("admin")
    tab = manager.open_tab("/account")
    tab.type("Your name on the board", "Ines")
    tab.click("Change name")
    expect manager.send(Server.account.me()).name == "Ines"
  })
}

test "a report that's being typed outlasts the end of its clerk's session"
    with scenarios, test_tabs {
  play(() => {
    (resort, manager) = (open_resort(), signed_in("admin"))
    tab = resort.cleo.open_tab("/report")
    typed = [("Item", "Red scarf"), ("Owner", "Mr Lind"), ("Last seen", "2027-03-01T08:00")]
    for (field, text) in typed { tab.type(field, text) }
    tab.click("Spa")

    for is_disabled in [true, false] {
      manager.send(Server.people.set_disabled(id_of(manager, "Cleo"), is_disabled))
    }

    expect becomes_true(45s, () => tab.is_visible("Your session has ended."))
    expect tab.count(css(".signed-out form.report")) == 1 and not tab.is_visible("Start the search")

    sign_in_by_form(tab, "cleo", "a-password")
    for (field, text) in typed { expect tab.value(field) == text }
    expect tab.is_checked("Spa")
    tab.click("Start the search")
    expect tab.address() == "/items/1"
    entry = manager.send(Server.reports.entry(1))
    expect entry.report
      == Report { name: "Red scarf", last_seen: march(1, "08:00"), place_ids: [resort.spa] }
    expect entry.owner.name == "Mr Lind"
  })
}
