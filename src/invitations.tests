import calls
import random
import tasks
import server/scenarios { TestClient, anonymous, checkpoint, kill, start, wait }
import ./account
import ./main { play }
import ./people
import ./reset
import ./roles { Role }
import ./scenes/staff { id_of, invite, inviting, joined, joined_with_id, mailed_code, signed_in }

with scenarios

// Whether the link lets its holder join.
fn works(code: Str) -> Bool {
  anonymous().send(Server.reset.set_password(code, "a-password")) catch e {
    expect e.code == "bad-link"
    return false
  }

  true
}

fn listed(staff: TestClient) -> List<Text> {
  staff.send(Server.people.list()).map(person => copy person.name)
}

test "disabling Mia withdraws the invitations that are still hers, for good" {
  play(() => {
    (max, (mia, mia_id)) = (joined("Max", :manager), joined_with_id("Mia", :manager))
    cleo = joined("Cleo", :clerk)
    (dees, elis, _) = (invite(mia, "Dee", :manager), invite(mia, "Eli"), invite(mia, "Fay"))
    expect works(elis)
    fays = invite(cleo, "Fay")
    kill()
    start([])

    max.send(Server.people.set_disabled(mia_id, true))
    expect not works(dees)
    expect listed(max) == ["Manager", "Max", "Mia", "Cleo", "Eli", "Fay"]
    expect signed_in("Eli").send(Server.account.me()).name == "Eli" and works(fays)

    max.send(Server.people.set_disabled(mia_id, false))
    expect not works(dees) and works(invite(max, "Dee", :manager))
    expect signed_in("Dee").send(Server.account.me()).is_manager
  })
}

test "demoting someone withdraws their invitations, and promoting them doesn't" {
  play(() => {
    (max, (mia, mia_id)) = (joined("Max", :manager), joined_with_id("Mia", :manager))
    (cleo, cleo_id) = joined_with_id("Cleo", :clerk)
    (dees, elis) = (invite(mia, "Dee", :manager), invite(cleo, "Eli"))
    max.send(Server.people.set_role(mia_id, :clerk))
    expect not works(dees)
    max.send(Server.people.set_role(cleo_id, :manager))
    expect works(elis)
  })
}

test "if Cleo is disabled as Fay uses her link, Fay has either joined or gone" {
  play(() => {
    (max, (cleo, cleo_id)) = (joined("Max", :manager), joined_with_id("Cleo", :manager))
    fays = invite(cleo, "Fay")
    simulate(only: [], () => {
      has_joined = tasks.map_index(2, i => {
        if i == 0 { return works(fays) }
        max.send(Server.people.set_disabled(cleo_id, true))
        false
      })[0]

      expect listed(max).has("Fay") == has_joined
      if has_joined {
        expect signed_in("Fay").send(Server.account.me()).name == "Fay"
      }
    })
  })
}

const staff_names: List<Text> = ["Max", "Mia", "Cleo"]
const newcomers: List<Text> = ["Dee", "Eli", "Fay"]

data Sender { name: Text, id: Text, client: TestClient, role: Role, is_disabled: Bool = false }
data Link { code: Text, sender: Text, invitee: Text, role: Role, is_live: Bool = true }

// A plain model, which has every link that was ever mailed.
data Office { admin: TestClient, senders: List<Sender>, links: List<Link> = [] }

fn Office.end_links(edit self, is_ended: fn(Link) -> Bool) {
  for edit link in @links {
    if is_ended(link) { link.is_live = false }
  }
}

fn Office.send_link(edit self, who: Int, invitee: Str, role: Role) {
  sender = copy @senders[who]
  waiting = @links.first_where(it => it.is_live and it.invitee == invitee)?.role else :attendant
  is_allowed = sender.role is :manager
    or (sender.role is :clerk and role is :attendant and waiting is :attendant)
  if sender.is_disabled or not is_allowed {
    expect sender.client.send(inviting(invitee, role)) fails _
    return
  }

  @end_links(it => it.invitee == invitee)
  code = invite(sender.client, invitee, role)
  @links.push(Link { code, sender: sender.name, invitee, role })
}

fn Office.give_role(edit self, who: Int, role: Role) {
  was = copy @senders[who]
  @admin.send(Server.people.set_role(was.id, role))
  @senders[who].role = role
  if Int(role) < Int(was.role) { @end_links(it => it.sender == was.name) }
}

fn Office.disable_or_enable(edit self, who: Int, is_disabled: Bool) {
  was = copy @senders[who]
  @admin.send(Server.people.set_disabled(was.id, is_disabled))
  @senders[who].is_disabled = is_disabled
  if is_disabled {
    @end_links(it => it.sender == was.name)
  } else if was.is_disabled {
    @senders[who].client = signed_in(was.name)
  }
}

fn Office.take_step(edit self, edit rng: random.Rng) {
  (who, role) = (rng.below(3), Role.all[rng.below(3)])
  match rng.below(10) {
    0..=4 =>
      @send_link(who, newcomers[rng.below(3)], if rng.below(2) == 0 { role } else { :attendant })
    5 | 6 => @give_role(who, role)
    7 => @give_role(who, :manager)
    else => @disable_or_enable(who, is_disabled: rng.below(3) == 0)
  }
}

test "a link works just if it's the latest, and its sender hasn't since been disabled or demoted" {
  set_time_limit(2m)
  play(() => {
    var rng = random.new(each(1, 2, 3, 4, 5, 6))
    var office = Office {
      admin: signed_in("admin"),
      senders: staff_names.map(name => {
        (client, id) = joined_with_id(name, :manager)
        Sender { name, id, client, role: :manager }
      }),
    }

    for _ in 0..60 {
      office.take_step(edit rng)
      waiting = office.links.filter(it => it.is_live).map(it => copy it.invitee)
      expect listed(office.admin).sorted() == (staff_names + waiting + ["Manager"]).sorted()
    }

    for link in office.links { expect works(link.code) == link.is_live }
  })
}

test "an invitation that's sent as its sender is disabled or demoted is refused or withdrawn" {
  play(() => {
    (max, (mia, mia_id)) = (joined("Max", :manager), joined_with_id("Mia", :manager))
    removing =
      each(Server.people.set_disabled(mia_id, true), Server.people.set_role(mia_id, :clerk))
    attempts = [max.new_call(removing), mia.new_call(inviting("Dee", :manager))]
    simulate(only: [], () => {
      statuses = tasks.map_index(2, i => attempts[i].send().status())
      expect statuses[0] == 200 and statuses[1] is 200 | 401 | 403
      expect not listed(max).has("Dee")
    })
  })
}

test "a link that an invitee asks for again is still their inviter's" {
  play(() => {
    (max, (mia, mia_id)) = (joined("Max", :manager), joined_with_id("Mia", :manager))
    _ = invite(mia, "Dee", :manager)
    wait(11m)
    since = checkpoint()
    anonymous().send(Server.reset.send_link("dee@example.com"))
    second = mailed_code("Dee", since)
    max.send(Server.people.set_disabled(mia_id, true))
    expect not works(second)
  })
}

test "an invitation is withdrawn even if its invitee has since been promoted or disabled" {
  play(() => {
    (max, (cleo, cleo_id)) = (joined("Max", :manager), joined_with_id("Cleo", :clerk))
    dees = invite(cleo, "Dee")
    dee_id = id_of(max, "Dee")
    max.send(
      each(Server.people.set_role(dee_id, :manager), Server.people.set_disabled(dee_id, true))
    )
    max.send(Server.people.set_disabled(cleo_id, true))
    expect not works(dees) and listed(max) == ["Manager", "Max", "Cleo"]
  })
}
