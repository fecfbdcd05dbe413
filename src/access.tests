import calls { Seen }
import server/access_test { Customer }
import server/scenarios { Reply, TestClient, anonymous, wait }
import server/two_worlds
import ../share/stage { Stage, ThingStage }
import ./decisions { Standing }
import ./finds
import ./handovers
import ./item { Owner }
import ./main { play }
import ./matches
import ./people
import ./reports { Entry }
import ./rulings
import ./scenes/resort { add_place, entry_for, open_resort, Resort }
import ./scenes/staff { id_of, joined, joined_with_id, signed_in }
import ./shelf
import ./sweeps
import ./things { NewThing, ThingStanding }

// This fails if a user can see or change what's another's, or use what's only for staff. It finds
// each export by itself.
test "each route keeps users apart" with scenarios {
  set_time_limit(5m)
  access_test.run(play, set_up_users, [
    :shared("/*"),  // Everyone works on the same board.
  ])
}

// The test above lets a `:shared` route send anything. Each of the rest plays a scene twice,
// changing only a secret, and fails if any route then sends an outsider something different.
test "only clerks can tell what an attendant's email address is" with scenarios {
  set_time_limit(5m)
  two_worlds.run(play, worlds => {
    (admin, bo) = (signed_in("admin"), joined("bo"))
    _ = worlds.secretly_either(
      owner: admin,
      outsiders: [bo, anonymous()],
      () => admin.post_call(Server.people.invite("Ann", "ann@example.com", :attendant)),
      () => admin.post_call(Server.people.invite("Ann", "amy@example.com", :attendant)),
    )
    try_decisions([bo, anonymous()])
  })
}

test "someone who isn't signed in can't tell that anything has been reported" with scenarios {
  set_time_limit(5m)
  two_worlds.run(play, worlds => {
    resort = open_resort()
    _ = worlds.secretly(owner: resort.cleo, outsiders: [anonymous()], () => {
      _ = resort.lose("Hat", [resort.pool, resort.spa])
      resort.ann.post_call(Server.sweeps.start(resort.pool))
    })

    try_decisions([anonymous()])
  })
}

test "nothing that an attendant reads or does tells them whose an item is" with scenarios {
  set_time_limit(5m)
  two_worlds.run(play, worlds => {
    resort = open_resort()
    hat = entry_for("Hat", [resort.pool])
    other_owner = Owner { name: "Mr Lind", room: "7", contact: "555 0100", notes: "A red lining" }
    _ = worlds.secretly_either(
      owner: resort.cleo,
      outsiders: [resort.ann, anonymous()],
      () => resort.cleo.post_call(Server.reports.add(hat)),
      () => resort.cleo.post_call(Server.reports.add(Entry { ..hat, owner: other_owner })),
    )
    try_decisions([resort.ann, anonymous()])
  })
}

test "nor does anything that's said of an item later in its life" with scenarios {
  set_time_limit(20m)
  two_worlds.run(play, worlds => {
    resort = open_resort()

    // One guest has lost everything, or else each item has its own, in another order.
    _ = worlds.secretly_either(
      owner: resort.cleo,
      outsiders: [resort.ann, resort.bo, anonymous()],
      () => report_items(resort, _ => Owner { name: "Mrs Okafor", room: "214" }),
      () => report_items(resort, n => Owner {
        name: "Mr Lind {9 - n}",
        room: "{n}",
        contact: "555 010{n}",
        notes: "A red lining",
      }),
    )
    take_items_through_every_stage(resort)
    try_decisions([resort.ann, resort.bo, anonymous()])
  })
}

// Items 1 to 9 may be at the pool, and the last three at the spa too.
fn report_items(resort: Resort, owner_of: fn(Int) -> Owner) -> Reply {
  for n in 1..=9 {
    place_ids: List<Text> = if n < 7 { [resort.pool] } else { [resort.pool, resort.spa] }
    entry = Entry { ..entry_for("Hat {n}", place_ids), owner: owner_of(n) }
    _ = resort.cleo.send(Server.reports.add(entry))
  }

  resort.cleo.post_call(Server.reports.entry(1))
}

// This leaves an item at each stage, and each kind of line in some history. Ann ends in the middle
// of a sweep that Bo handed her, with a find that she can still undo.
fn take_items_through_every_stage(resort: Resort) {
  (cleo, ann, bo) = (resort.cleo, resort.ann, resort.bo)
  resort.edit_report(7, entry => { entry.report.name = "Cap" })
  resort.edit_report(7, entry => { entry.owner.room += "b" })
  resort.edit_report(7, is_correction: true, entry => {
    entry.report.description = "Straw"
    entry.report.last_seen -= 1h
    entry.report.place_ids = [resort.pool, resort.beach]
  })

  bo.send(Server.sweeps.leave(bo.send(Server.sweeps.start(resort.pool))))
  pool = bo.send(Server.sweeps.start(resort.pool))
  for n in 1..=4 { bo.send(Server.finds.report(n, resort.pool, "On a lounger")) }
  bo.send(Server.finds.undo(4))
  bo.send(Server.finds.report(7, resort.pool, ""))
  wait(3m)
  bo.send(Server.finds.undo(7))
  bo.send(Server.sweeps.finish(pool, "Very busy"))

  resort.close(1, :returned)
  resort.close(2, :uncollected)
  cleo.send(Server.decisions.reject_find(resort.seen(3)))
  resort.close(5, :not_found)
  resort.close(6, :withdrawn)
  cleo.send(Server.decisions.reopen(resort.seen(6)))
  resort.close(6, :withdrawn)
  cleo.send(Server.decisions.look_again(resort.seen(7), resort.pool))
  cleo.send(Server.decisions.look_again(resort.seen(7), none))

  spa = bo.send(Server.sweeps.start(resort.spa))
  bo.send(Server.handovers.make(spa, id_of(cleo, "Ann"), "The lockers are done"))
  ann.send(Server.finds.report(8, resort.spa, "In the sauna"))
  bo.send(Server.finds.report(9, resort.beach, ""))
  stages = List.filled_by(9, i => resort.seen(i + 1).value.stage)
  expect Stage.all.all(stage => stages.has(stage))

  // A refusal names what stands in the way, so ask for one about each item that isn't missing.
  for n in [1, 2, 5, 6, 8, 9] {
    expect ann.send(Server.finds.report(n, resort.spa, "")) fails _
  }
}

test "nothing that an attendant reads or does tells them whose a thing is" with scenarios {
  set_time_limit(20m)
  two_worlds.run(play, worlds => {
    resort = open_resort()
    for _ in 1..=6 { _ = resort.hand_in() }
    _ = worlds.secretly_either(
      owner: resort.cleo,
      outsiders: [resort.ann, anonymous()],
      () => name_owners(resort, "Mrs Okafor, room 214"),
      () => name_owners(resort, "Mr Lind"),
    )
    take_things_through_every_stage(resort)
    try_decisions([resort.ann, anonymous()])
  })
}

// Items 1 to 3 are this guest's hats, and so is H6, which has been given back.
fn name_owners(resort: Resort, guest: Str) -> Reply {
  for _ in 1..=3 {
    entry = Entry { ..entry_for("Hat", [resort.pool]), owner: Owner { name: guest } }
    _ = resort.cleo.send(Server.reports.add(entry))
  }

  resort.cleo.post_call(Server.things.take_off(resort.seen_thing(6), :given_back, guest))
}

// This leaves a thing at each stage, and each kind of line in some history.
fn take_things_through_every_stage(resort: Resort) {
  cleo = resort.cleo
  resort.edit_thing(1, it => { it.description = "Straw" })
  resort.reword(3, is_correction: false)
  cleo.send(resort.ruling_out([1, 2], [4, 5]))
  cleo.send(resort.matching(1, 2))
  cleo.send(Server.decisions.reject_find(resort.seen(1)))
  for n in 1..=3 { cleo.send(resort.matching(n, n)) }
  for n in 1..=2 { resort.close(n, :returned) }
  cleo.send(Server.decisions.reopen(resort.seen(1)))
  resort.close(3, :uncollected)
  resort.take_off(4, :disposed_of)
  resort.take_off(5, :mistake)
  wrong_find = NewThing { name: "Cap", place_id: resort.spa }
  _ = cleo.send(Server.things.log_wrong_find(resort.seen(1), wrong_find))
  resort.take_off(7, :mistake)
  cleo.send(Server.things.put_back(resort.seen_thing(7)))
  stages = List.filled_by(7, i => resort.ann.send(Server.shelf.one(i + 1)).thing.stage)
  expect ThingStage.all.all(stage => stages.has(stage))
}

// two_worlds can't make up a Seen, so the scenes send these calls themselves.
fn try_decisions(outsiders: [TestClient]) {
  seen = Seen.of(Standing { number: 1, stage: :searching, events: 1 })
  thing = Seen.of(ThingStanding { tag: 1, events: 1 })
  hat = NewThing { name: "Hat", place_id: "pool" }
  for outsider in outsiders {
    _ = outsider.post_call(Server.things.log_wrong_find(seen, hat))
    _ = outsider.post_call(Server.things.take_off(thing, :given_back, ""))
    _ = outsider.post_call(Server.things.put_back(thing))
    _ = outsider.post_call(Server.matches.make(seen, thing))
    _ = outsider.post_call(Server.rulings.rule_out(Seen.of([seen.value]), Seen.of([thing.value])))
    _ = outsider.post_call(Server.decisions.close(seen, :withdrawn))
    _ = outsider.post_call(Server.decisions.reopen(seen))
    _ = outsider.post_call(Server.decisions.reject_find(seen))
    _ = outsider.post_call(Server.decisions.look_again(seen, none))
  }
}

// What a clerk may use comes after `except`, so a route that's added later has to refuse them.
const only_for_managers = """
  /_calls/people/* except /_calls/people/list /_calls/people/invite /_calls/people/withdraw
  /_calls/people/set_disabled
  """

// The first test calls this for each of two attendants, on one server.
fn set_up_users(name: Str) -> Customer {
  (user, signed_out, admin) = (joined(name), joined("old-{name}"), signed_in("admin"))
  expect signed_out.post("/_calls/sign_out", "").status() == 204
  clerk = joined("clerk-{name}", :clerk)
  (leaver, leaver_id) = joined_with_id("left-{name}", :clerk)
  pool = add_place(clerk, "{name} pool")
  hat = clerk.send(Server.reports.add(entry_for("{name} hat", [pool])))
  _ = clerk.send(Server.reports.entry(hat))
  tag = user.send(Server.things.log(NewThing { name: "{name} key", place_id: pool }))
  _ = clerk.send(Server.things.details(tag))
  Customer {
    people: [user],
    staff: [copy admin, copy clerk],  // They may see every user's data.
    staff_only: [
      "/_calls/decisions/* /_calls/desk/current",
      "/_calls/people/* /_calls/reports/* /_calls/sweeps/take_back",
      "/_calls/places/*",
      "/_calls/matches/* /_calls/rulings/* /_calls/things/* except /_calls/things/log",
    ],
    refused: [(signed_out, "/_calls/account/me"), (clerk, only_for_managers)],
    leavers: [(leaver, admin.new_call(Server.people.set_disabled(leaver_id, true)))],
  }
}
