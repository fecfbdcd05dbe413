import calls { Seen }
import server/access_test { Customer }
import server/scenarios { TestClient, anonymous }
import server/two_worlds
import ./account { joined, signed_in }
import ./decisions { Standing }
import ./main { play }
import ./item { Owner }
import ./people { invited }
import ./place { PlaceDetails }
import ./reports { Entry }
import ./resort { entry_for, open_resort }
import ./places

// This fails if a user can see or change what's another's, or use what's only for staff. It finds
// each export by itself.
test "each route keeps users apart" with scenarios {
  set_time_limit(5m)
  access_test.run(play, set_up_users, [
    :shared("/*"),  // Everyone works on the same board.
  ])
}

// The test above lets a `:shared` route send anything. This one plays a scene twice, changing only
// a secret, and fails if any route then sends an outsider something different. Copy it for each
// thing that your app hides, such as a private title or a bid.
test "only clerks can tell what an attendant's email address is" with scenarios {
  set_time_limit(5m)
  two_worlds.run(play, worlds => {
    (admin, (bo, _)) = (signed_in("admin"), invited("bo"))
    _ = worlds.secretly_either(
      owner: admin,
      outsiders: [bo, anonymous()],
      () => admin.post_call(Server.people.invite("Ann", "ann@example.com", :attendant)),
      () => admin.post_call(Server.people.invite("Ann", "amy@example.com", :attendant)),
    )
    try_decisions([bo, anonymous()])
  })
}

test "nothing that an attendant reads or does tells them whose an item is" with scenarios {
  set_time_limit(5m)
  two_worlds.run(play, worlds => {
    resort = open_resort()
    hat = entry_for("Hat", [resort.pool])
    other_owner = Owner { name: "Mr Lind", room: "7", contact: "555 0100", notes: "A red lining" }
    _ = worlds.secretly_either(
      owner: resort.cleo,
      outsiders: [resort.ann, anonymous()],
      () => resort.cleo.post_call(Server.reports.add(hat)),
      () => resort.cleo.post_call(Server.reports.add(Entry { ..hat, owner: other_owner })),
    )
    try_decisions([resort.ann, anonymous()])
  })
}

// two_worlds can't make up a Seen, so the scenes send these calls themselves.
fn try_decisions(outsiders: [TestClient]) {
  seen = Seen.of(Standing { number: 1, stage: :searching, events: 1 })
  for outsider in outsiders {
    _ = outsider.post_call(Server.decisions.close(seen, :withdrawn))
    _ = outsider.post_call(Server.decisions.reopen(seen))
    _ = outsider.post_call(Server.decisions.reject_find(seen))
    _ = outsider.post_call(Server.decisions.look_again(seen, none))
  }
}

// List what a lower role may use after `except`, so that a route that's added later is refused too.
const only_for_managers = """
  /_calls/people/* except /_calls/people/list /_calls/people/invite /_calls/people/withdraw
  /_calls/people/set_disabled
  """

// This is called for each of two users, on one server. If the test can't make an export work, it
// prints a line to add here, and a release waits for that.
fn set_up_users(name: Str) -> Customer {
  (user, signed_out, admin) = (joined(name), joined("old-{name}"), signed_in("admin"))
  expect signed_out.post("/_calls/sign_out", "").status() == 204
  ((clerk, _), (leaver, leaver_id)) =
    (invited("clerk-{name}", :clerk), invited("left-{name}", :clerk))
  pool = clerk.send(Server.places.add(PlaceDetails { name: "{name} pool" }))
  hat = clerk.send(Server.reports.add(entry_for("{name} hat", [pool])))
  _ = clerk.send(Server.reports.entry(hat))
  Customer {
    people: [user],
    staff: [copy admin, copy clerk],  // They may see every user's data.
    staff_only: [
      "/_calls/decisions/* /_calls/desk/current",
      "/_calls/people/* /_calls/reports/* /_calls/sweeps/take_back",
      "/_calls/places/*",
    ],
    refused: [(signed_out, "/_calls/account/me"), (clerk, only_for_managers)],
    leavers: [(leaver, admin.new_call(Server.people.set_disabled(leaver_id, true)))],
  }
}
