// The people in a scene. Each is a client, whose `send` takes a call such as `Server.FILE.NAME(…)`,
// and returns its result or fails as it would on the page. `post_call` returns the whole reply.
import calls { Edit, ExportCall }
import server/scenarios {
  Checkpoint, TestClient, anonymous, as_user, becomes_true, checkpoint, last_as_reply,
}
import ../account
import ../people
import ../reset
import ../roles { Role }

fn email_of(name: Str) -> Text { "{name.lower_ascii()}@example.com" }

// `play` adds the first manager, who is `signed_in("admin")`.
pub fn signed_in(name: Str) -> TestClient {
  signing_in = Server.account.sign_in("{name}@example.com", "a-password")
  as_user(name).with_login(anonymous().post_call(signing_in))
}

// Someone who has accepted the first manager's invitation, and signed in.
pub fn joined(name: Str, role: Role = :attendant) -> TestClient {
  code = invite(signed_in("admin"), name, role)
  anonymous().send(Server.reset.set_password(code, "a-password"))
  signed_in(name)
}

// The same, along with their account's id.
pub fn joined_with_id(name: Str, role: Role = :attendant) -> (TestClient, Text) {
  client = joined(name, role)
  (client, id_of(signed_in("admin"), name))
}

// The call that invites someone.
pub fn inviting(name: Str, role: Role = :attendant) -> ExportCall<()> {
  Server.people.invite(name, email_of(name), role)
}

// Sends that call, and returns the code in their link.
pub fn invite(sender: TestClient, name: Str, role: Role = :attendant) -> Text {
  since = checkpoint()
  sender.send(inviting(name, role))
  mailed_code(name, since)
}

// The code in the newest mail to them, which begins with a link that ends in it.
pub fn mailed_code(name: Str, since: Checkpoint) -> Text {
  to_them: Text = "MAIL {email_of(name)}"
  expect becomes_true(20s, () => not since.outgoing_calls(to_them).is_empty())
  link = copy last_as_reply(since.outgoing_calls(to_them)).body.lines()[0]
  Text(link.cut('#').1 else panic("that's a link"))
}

pub fn id_of(staff: TestClient, name: Str) -> Text {
  everyone = staff.send(Server.people.list())
  copy (everyone.first_where(it => it.email == email_of(name)) else panic("not listed")).id
}

pub fn rename(client: TestClient, name: Str) {
  _ = client.send(Server.account.rename(Edit.of(client.send(Server.account.me()).name, name)))
}
