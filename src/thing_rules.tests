// Breaks each rule in thing_rules.stet on purpose.
import ./access
import ./rule_samples { broken_rule, deed_by, hat, now, save, with_hat }
import ./signature { Signature }
import ./thing { Deed, PlaceMove, Whereabouts }

// Returns the rule that stops someone from saving H1 or H2 like this, if one does.
fn broken_by_saving(user_id: Str, tag: Int, thing: Thing, what: Deed) -> Text? {
  broken_rule(user_id, from: with_hat(), db => save(edit db, user_id, tag, thing, what))
}

test "only a clerk changes a thing, and none is deleted" {
  rule = "only a clerk changes a thing, and none is deleted"
  expect broken_by_saving("bo", 2, hat("spa"), :logged("spa", none)) is none
  expect broken_by_saving("ann", 1, hat("spa"), :logged("spa", none)) == rule
  expect broken_rule("cleo", from: with_hat(), db => db.things.remove(1)) == rule
}

test "nothing was found in the future, or outside the resort" {
  expect broken_by_saving("bo", 2, hat(found_at: now), :logged("pool", none)) is none
  expect broken_by_saving("bo", 2, hat(found_at: now + 1ms), :logged("pool", none))
    == "nothing was found in the future"
  event = ThingEvent {
    ..deed_by("bo", :logged("attic", none)),
    signature: Signature { person: "bo" },
  }

  expect broken_rule("bo", db => {
    db.things.put(1, hat("attic"))
    db.thing_events.put((1, 0), event)
  }) == "each thing was found in one of the resort's places"
}

test "each change to a thing is added to its history" {
  rule = "each change to a thing is added to its history"
  expect broken_rule("cleo", from: with_hat(), db => db.things.put(each(1, 2), hat("spa"))) == rule
  expect broken_rule("cleo", from: with_hat(), db => db.thing_events.remove((1, 0))) == rule
  rewritten = deed_by("cleo", :logged("pool", none))
  expect broken_rule("cleo", from: with_hat(), db => db.thing_events.put((1, 0), rewritten)) == rule
  expect broken_rule("cleo", db => save(edit db, "bo", 1, hat(), :logged("pool", none))) == rule
}

test "a thing's event is in its place, at the real time, under the real names" {
  (untrue, unsigned) =
    ("a thing's history says what was really done", "what's done is signed with the real names")
  logged = deed_by("bo", :logged("pool", none))
  cases: List<(Int, ThingEvent, Text?)> = [
    (0, logged, none),
    (1, logged, untrue),
    (0, ThingEvent { ..logged, at: now - 1h }, untrue),
    (0, deed_by("bo", :logged("spa", none)), untrue),
    (0, ThingEvent { ..logged, signature: Signature { person: "ann", place: "pool" } }, unsigned),
    (0, ThingEvent { ..logged, signature: Signature { person: "bo", place: "spa" } }, unsigned),
  ]

  (position, event, rule) = cases[each(0..cases.size)]
  expect broken_rule("bo", db => {
    db.things.put(1, hat())
    db.thing_events.put((1, position), event)
  }) == rule
}

test "a thing's event can't tell of something else, and only a thing on the shelf is edited" {
  moved = Amendment { place: PlaceMove { from: "pool", to: "spa" } }
  time = TimeMove { from: now - 1h, to: now }
  (given, disposed) = (Whereabouts.taken_off(:given_back), Whereabouts.taken_off(:disposed_of))
  cap = Thing { details: Details { ..hat().details, name: "Cap" } }
  cases: List<(Whereabouts, Thing, Deed, Bool)> = [
    (:on_shelf, hat("spa"), :edited(moved), true),
    (:on_shelf, hat("spa"), :edited(Amendment {}), false),
    (
      :on_shelf,
      hat("spa"),
      :edited(Amendment { place: PlaceMove { from: "gym", to: "spa" } }),
      false,
    ),
    (:on_shelf, hat("spa"), :edited(Amendment { ..moved, is_reworded: true }), false),
    (:on_shelf, hat("spa"), :edited(Amendment { ..moved, found_at: time }), false),
    (:on_shelf, hat(found_at: now), :edited(Amendment { found_at: time }), true),
    (:on_shelf, cap, :edited(Amendment { is_reworded: true }), true),
    (:on_shelf, cap, :edited(Amendment {}), false),
    (:on_shelf, hat(), :edited(Amendment {}), false),
    (given, Thing { ..hat("spa"), status: given }, :edited(moved), false),
    (:on_shelf, Thing { ..hat(), status: given }, :taken_off(:given_back), true),
    (:on_shelf, Thing { ..hat(), status: disposed }, :taken_off(:given_back), false),
    (:on_shelf, Thing { ..cap, status: given }, :taken_off(:given_back), false),
    (given, hat(), :put_back, true),
    (:on_shelf, hat(), :put_back, false),
    (:on_shelf, hat(), :logged("pool", none), false),
  ]

  (status, thing, what, is_true) = cases[each(0..cases.size)]
  var sample = with_hat()
  sample.things.put(1, Thing { ..hat(), status })
  expect broken_rule("cleo", from: sample, db => save(edit db, "cleo", 1, thing, what))
    == if is_true { none } else { some("a thing's history says what was really done") }
}

fn give_back(edit db: State) {
  save(
    edit db,
    "cleo",
    1,
    Thing { ..hat(), status: :taken_off(:given_back) },
    :taken_off(:given_back),
  )
  db.notes.put((1, 1), access.note_for_clerks("Okafor"))
}

test "a note is only written as a thing is taken off, and never changes" {
  rule = "a note is only written as a thing is taken off, and never changes"
  expect broken_rule("cleo", from: with_hat(), db => give_back(edit db)) is none

  var given = with_hat()
  give_back(edit given)
  expect broken_rule("cleo", from: copy given, db => db.notes.remove((1, 1))) == rule
  lind = access.note_for_clerks("Lind")
  expect broken_rule("cleo", from: given, db => db.notes.put((1, each(0, 1, 2)), lind)) == rule
}
