// Breaks each rule in history_rules.stet on purpose.
import ./access
import ./item { Happening, Owner }
import ./revision { AddedPlace, DroppedPlace }
import ./rule_samples {
  broken_rule, end_anns_sweep, event_by, found_by, item_called, now, place_called, sample_state,
  set_status,
}

test "each change to an item is added to its history" {
  rule = "each change to an item is added to its history"
  expect broken_rule("cleo", adds_history: false, db => set_status(edit db, :withdrawn)) == rule
  expect broken_rule("cleo", db => db.events.remove((1, 0))) == rule
  expect broken_rule("ann", db => db.events.put((1, 0), event_by("ann"))) == rule
  expect broken_rule("ann", db => db.events.put((1, 2), event_by("bo"))) == rule
}

test "an owner is never erased, or changed without a line in the history" {
  rule = "an owner is never erased, or changed without a line in the history"
  var sample = sample_state()
  sample.owners.put(1, access.for_clerks(Owner { name: "Okafor" }))
  lind = access.for_clerks(Owner { name: "Lind" })
  edited = event_by("cleo", :revised(Revision {}))
  expect broken_rule("cleo", from: copy sample, db => {
    db.owners.put(1, lind)
    db.events.put((1, 1), edited)
  }) is none

  expect broken_rule("cleo", from: copy sample, db => db.owners.put(1, lind)) == rule
  expect broken_rule("cleo", from: sample, db => {
    db.owners.remove(1)
    db.events.put((1, 1), edited)
  }) == rule
}

// This edit renames the hat, moves "last seen" past the pool's only sweep, and swaps both of its
// places for the gym. Returns the rule that's broken if its true revision is altered like this.
fn broken_by_misreporting(alter: fn(edit Revision)) -> Text? {
  var swept = sample_state()
  end_anns_sweep(edit swept, :finished)
  swept.places.insert("gym", place_called("Gym"))
  var cap = item_called("Cap", last_seen: now)
  cap.report.place_ids = ["gym"]
  var revision = Revision {
    wording: :corrected,
    added: [AddedPlace { id: "gym", name: "Gym" }],
    dropped: [
      DroppedPlace { id: "pool", name: "pool", was_tried: true },
      DroppedPlace { id: "spa", name: "spa", was_tried: false },
    ],
    last_seen: TimeMove { from: now - 5h, to: now },
  }

  alter(edit revision)
  broken_rule("cleo", from: swept, adds_history: false, db => {
    db.items.put(1, cap)
    db.events.put((1, 1), event_by("cleo", :revised(revision)))
  })
}

test "no place leaves a report without the history saying so, and whether it had been tried" {
  rule = "no place leaves a report without the history saying so, and whether it had been tried"
  expect broken_by_misreporting(_ => {}) is none
  i = each(0, 1)
  expect broken_by_misreporting(it => _ = it.dropped.remove(i)) == rule
  expect broken_by_misreporting(it => { it.dropped[i].was_tried = not it.dropped[i].was_tried })
    == rule
}

fn broken_by_withdrawing(position: Int, event: Event) -> Text? {
  broken_rule("cleo", adds_history: false, db => {
    set_status(edit db, :withdrawn)
    db.events.put((1, position), event)
  })
}

test "an item's history says what was really done" {
  rule = "an item's history says what was really done"
  withdrawn = event_by("cleo", :closed(:withdrawn))
  expect broken_by_withdrawing(1, withdrawn) is none
  expect broken_by_withdrawing(each(-1, 2), withdrawn) == rule
  expect broken_by_withdrawing(1, Event { ..withdrawn, at: now - 1h }) == rule
}

test "an event can't tell of something else, or of nothing" {
  rule = "an item's history says what was really done"
  :found(find) = found_by("cleo") else panic("that's a find")
  what: Happening = each(
    :reported,
    :found(find),
    :find_undone,
    :find_undone_late("anns"),
    :find_rejected,
    :another_look(none),
    :edited(true),
    :revised(Revision { wording: :changed }),
    :closed(:not_found),
    :closed(:returned),
    :reopened,
  )
  event = event_by("cleo", what)
  expect broken_by_withdrawing(1, event) == rule
  expect broken_rule("cleo", db => db.events.put((1, 1), event)) == rule
}

test "another look sets aside the sweeps that its event says, and a small correction none" {
  rule = "an item's history says what was really done"
  (what, name, is_true) = each(
    (Happening.another_look("pool"), "Hat", true),
    (Happening.revised(Revision { wording: :changed }), "Cap", true),
    (Happening.another_look("spa"), "Hat", false),
    (Happening.revised(Revision { wording: :corrected }), "Cap", false),
    (Happening.revised(Revision {}), "Hat", false),
  )
  broken = broken_rule("cleo", adds_history: false, db => {
    db.items.put(1, Item { ..item_called(name), set_aside: ["anns"] })
    db.events.put((1, 1), event_by("cleo", what))
  })

  expect broken == if is_true { none } else { some(rule) }
}

test "closing a report or rejecting a find doesn't cancel an earlier search" {
  rule = "an item's history says what was really done"
  var swept = sample_state()
  end_anns_sweep(edit swept, :finished)
  expect broken_rule("cleo", from: copy swept, db => set_status(edit db, :withdrawn)) == rule
  set_status(edit swept, found_by("bo"), [])
  expect broken_rule("cleo", from: copy swept, db => set_status(edit db, :missing, [])) is none
  expect broken_rule("cleo", from: swept, db => set_status(edit db, :missing)) == rule
}

test "a clerk who turns down a find sets its sweep aside, even if that's still under way" {
  var found = sample_state()
  set_status(edit found, found_by("ann", "anns", "pool"), [])
  expect broken_rule("cleo", from: copy found, db => set_status(edit db, :missing)) is none
  expect broken_rule("cleo", from: found, db => set_status(edit db, :missing, []))
    == "an item's history says what was really done"
}

test "an edit's event has the real names and times, and leaves nothing out" {
  rule = "an item's history says what was really done"
  expect broken_by_misreporting(it => { it.dropped[1].name = "Gym" }) == rule
  expect broken_by_misreporting(it => { it.added[0].name = "spa" }) == rule
  expect broken_by_misreporting(it => it.added.clear()) == rule
  expect broken_by_misreporting(it => { it.wording = :same }) == rule
  expect broken_by_misreporting(it => { it.wording = :changed }) == rule
  expect broken_by_misreporting(it => { it.last_seen = none }) == rule
  expect broken_by_misreporting(it => { it.last_seen = TimeMove { from: now - 1h, to: now } })
    == rule
}

test "an edit's event can't tell of a change that wasn't made, or be of the kind that says nothing" {
  what: Happening = each(
    :edited(false),
    :revised(Revision { wording: :corrected }),
    :revised(Revision { added: [AddedPlace { id: "spa", name: "spa" }] }),
    :revised(Revision { dropped: [DroppedPlace { id: "spa", name: "spa", was_tried: false }] }),
    :revised(Revision { last_seen: TimeMove { from: now - 5h, to: now - 5h } }),
  )
  expect broken_rule("cleo", db => db.events.put((1, 1), event_by("cleo", what)))
    == "an item's history says what was really done"
}
