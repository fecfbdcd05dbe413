import calls { ExportCall }
import tasks
import server/scenarios { TestClient, anonymous, checkpoint, kill, start }
import ./account { mailed_code, signed_in }
import ./main { play }
import ./people { id_of, invited }
import ./reset
import ./roles { Role }

with scenarios

fn inviting(name: Str, role: Role) -> ExportCall<()> {
  Server.people.invite(name, "{name.lower_ascii()}@example.com", role)
}

// Returns the code in the link that's mailed to them.
fn invite(sender: TestClient, name: Str, role: Role = :attendant) -> Text {
  since = checkpoint()
  sender.send(inviting(name, role))
  mailed_code(name, since)
}

// Whether the link lets its holder join.
fn works(code: Str) -> Bool {
  anonymous().send(Server.reset.set_password(code, "a-password")) catch e {
    expect e.code == "bad-link"
    return false
  }

  true
}

fn listed(staff: TestClient) -> List<Text> {
  staff.send(Server.people.list()).map(person => copy person.name)
}

test "disabling Mia withdraws the invitations that are still hers, for good" {
  play(() => {
    ((max, _), (mia, mia_id)) = (invited("Max", :manager), invited("Mia", :manager))
    cleo = invited("Cleo", :clerk).0
    (dees, elis, _) = (invite(mia, "Dee", :manager), invite(mia, "Eli"), invite(mia, "Fay"))
    expect works(elis)
    fays = invite(cleo, "Fay")
    kill()
    start([])

    max.send(Server.people.set_disabled(mia_id, true))
    expect not works(dees)
    expect listed(max) == ["Manager", "Max", "Mia", "Cleo", "Eli", "Fay"]
    expect signed_in("Eli").send(Server.account.me()).name == "Eli" and works(fays)

    max.send(Server.people.set_disabled(mia_id, false))
    expect not works(dees) and works(invite(max, "Dee", :manager))
    expect signed_in("Dee").send(Server.account.me()).is_manager
  })
}

test "demoting someone withdraws their invitations, and promoting them doesn't" {
  play(() => {
    ((max, _), (mia, mia_id)) = (invited("Max", :manager), invited("Mia", :manager))
    (cleo, cleo_id) = invited("Cleo", :clerk)
    (dees, elis) = (invite(mia, "Dee", :manager), invite(cleo, "Eli"))
    max.send(Server.people.set_role(mia_id, :clerk))
    expect not works(dees)
    max.send(Server.people.set_role(cleo_id, :manager))
    expect works(elis)
  })
}

test "if Cleo is disabled as Fay uses her link, Fay has either joined or gone" {
  play(() => {
    ((max, _), (cleo, cleo_id)) = (invited("Max", :manager), invited("Cleo", :manager))
    fays = invite(cleo, "Fay")
    simulate(only: [], () => {
      has_joined = tasks.map_index(2, i => {
        if i == 0 { return works(fays) }
        max.send(Server.people.set_disabled(cleo_id, true))
        false
      })[0]

      expect listed(max).has("Fay") == has_joined
      if has_joined {
        expect signed_in("Fay").send(Server.account.me()).name == "Fay"
      }
    })
  })
}
