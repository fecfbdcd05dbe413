// Scenes get their users from `joined` and `signed_in`, and from people.tests.
import test_tabs { BrowserTab, css, open_tab }
import server/scenarios {
  Checkpoint, TestClient, anonymous, as_user, becomes_true, checkpoint, last_as_reply, wait,
}
import ./main { play }
import ./people { id_of, invited }
import ./scenes/resort { open_resort }
import ./scenes/clock { march }
import ./item { Report }
import ./reports

// `Server.FILE.NAME(…)` makes the call that the page would. A client's `send` sends it and returns
// the result, or fails as it would on the page. `post_call` returns the whole reply.
pub fn joined(name: Str) -> TestClient { invited(name).0 }

// Returns the code in the newest mail to them, which starts with that or with a link that ends in
// it.
pub fn mailed_code(name: Str, since: Checkpoint) -> Text {
  to_them: Text = "MAIL {name.lower_ascii()}@example.com"
  expect becomes_true(20s, () => not since.outgoing_calls(to_them).is_empty())
  line = copy last_as_reply(since.outgoing_calls(to_them)).body.lines()[0]
  Text(line.cut('#').1 else line)
}

// The settings in `play` add an admin, who is `signed_in("admin")`.
pub fn signed_in(name: Str) -> TestClient {
  signing_in = Server.account.sign_in("{name}@example.com", "a-password")
  as_user(name).with_login(anonymous().post_call(signing_in))
}

pub fn sign_in_by_form(tab: BrowserTab, name: Str, password: Str) {
  tab.type("Email", "{name}@example.com")
  tab.type("Password", password)
  tab.click("Sign in")
}

test "signing in takes the right password, which its owner can change" with scenarios, test_tabs {
  play(() => {
    (_, tab) = (joined("ann"), open_tab("/"))
    sign_in_by_form(tab, "ann", "a-wrong-one")
    expect tab.is_visible("Those details don't match an account.")
    sign_in_by_form(tab, "ann", "a-password")
    tab.visit("/account")
    tab.type("Current password", "a-password")
    tab.type("New password", "another-password")
    tab.click("Change password")
    expect tab.is_visible("Your password has been changed.")
  })
}

test "a stranger can't join, with a code or without one, and isn't mailed one" with scenarios {
  play(() => {
    since = checkpoint()
    joining = Server.account.join("Bo", "bo@example.com", "a-password", each(none, "", "123456"))
    expect anonymous().send(joining) fails e
      and e.kind is :forbidden
      and e.message == "You need an invitation to join."
    wait(1m)
    expect since.outgoing_calls("MAIL bo@example.com").is_empty()
    expect anonymous().send(Server.account.sign_in("bo@example.com", "a-password")) fails _
  })
}

test "the first manager gives themselves a name" with scenarios, test_tabs {
  play(() => {
    manager = signed_in("admin")
    tab = manager.open_tab("/account")
    tab.type("Your name on the board", "Ines")
    tab.click("Change name")
    expect manager.send(Server.account.me()).name == "Ines"
  })
}

test "a report that's being typed outlasts the end of its clerk's session"
    with scenarios, test_tabs {
  play(() => {
    (resort, manager) = (open_resort(), signed_in("admin"))
    tab = resort.cleo.open_tab("/report")
    typed = [("Item", "Red scarf"), ("Owner", "Mr Lind"), ("Last seen", "2027-03-01T08:00")]
    for (field, text) in typed { tab.type(field, text) }
    tab.click("Spa")

    for is_disabled in [true, false] {
      manager.send(Server.people.set_disabled(id_of(manager, "Cleo"), is_disabled))
    }

    expect becomes_true(45s, () => tab.is_visible("Your session has ended."))
    expect tab.count(css(".signed-out form.report")) == 1 and not tab.is_visible("Start the search")

    sign_in_by_form(tab, "cleo", "a-password")
    for (field, text) in typed { expect tab.value(field) == text }
    expect tab.is_checked("Spa")
    tab.click("Start the search")
    expect tab.address() == "/items/1"
    entry = manager.send(Server.reports.entry(1))
    expect entry.report
      == Report { name: "Red scarf", last_seen: march(1, "08:00"), place_ids: [resort.spa] }
    expect entry.owner.name == "Mr Lind"
  })
}
