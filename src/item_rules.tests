// Breaks each rule in item_rules.stet on purpose.
import ./access
import ./item { Find, Happening, Owner, Status }
import ./rule_samples {
  broken_rule, end_anns_sweep, event_by, found_by, hand_over, handed_to_bo, item_called, now,
  sample_state, set_status, sweep_of,
}
import ./sweep { End, Sweep }

test "only a clerk writes a report, and none is deleted" {
  rule = "only a clerk writes a report, and none is deleted"
  expect broken_rule("cleo", db => db.items.put(each(2, 3), item_called("Key"))) is none
  expect broken_rule("ann", db => db.items.put(each(2, 3), item_called("Key"))) == rule
  expect broken_rule("ann", db => db.owners.put(1, access.for_clerks(Owner { name: "Ann" })))
    == rule
  expect broken_rule("cleo", db => db.items.remove(2)) == rule
}

test "a closed report can only be put back as it was" {
  rule = "a closed report can only be put back as it was"
  :found(find) = found_by("bo") else panic("that's a find")
  (closed, reopened, other) = each(
    (Status.returned(find), Status.found(find), Status.missing),
    (Status.uncollected(find), Status.found(find), Status.returned(find)),
    (Status.withdrawn, Status.missing, Status.not_found),
    (Status.not_found, Status.missing, Status.withdrawn),
  )
  var sample = sample_state()
  set_status(edit sample, closed)
  expect broken_rule("cleo", from: copy sample, db => set_status(edit db, reopened)) is none
  expect broken_rule("cleo", from: copy sample, db => set_status(edit db, other)) == rule

  renamed = Item { ..item_called("Cap"), status: each(closed, reopened), set_aside: ["anns"] }
  expect broken_rule("cleo", from: copy sample, db => db.items.put(1, renamed)) == rule
  lind = access.for_clerks(Owner { name: "Lind" })
  expect broken_rule("cleo", from: copy sample, db => db.owners.put(2, lind)) is none
  expect broken_rule("cleo", from: sample, db => db.owners.put(1, lind)) == rule
}

test "nothing was last seen in the future" {
  expect broken_rule("cleo", db => db.items.put(2, item_called("Key", now))) is none
  expect broken_rule("cleo", db => db.items.put(each(2, 3), item_called("Key", now + 1ms)))
    == "nothing was last seen in the future"
}

test "each likely place is one of the resort's" {
  var hat = item_called("Hat")
  hat.report.place_ids = ["pool", "spa", "attic"]
  expect broken_rule("cleo", db => db.items.put(each(2, 3), hat))
    == "each likely place is one of the resort's"
}

fn found_by_bo() -> State {
  var sample = sample_state()
  set_status(edit sample, found_by("bo"))
  sample
}

test "only a clerk closes or reopens a report" {
  rule = "only a clerk closes or reopens a report"
  expect broken_rule("cleo", db => set_status(edit db, :withdrawn)) is none
  expect broken_rule("ann", db => set_status(edit db, :withdrawn)) == rule
  expect broken_rule("ann", from: found_by_bo(), db => set_status(edit db, :missing)) == rule
}

test "only a clerk undoes a find that has no sweep under way" {
  rule = "only a clerk closes or reopens a report"
  expect broken_rule("bo", from: found_by_bo(), db => set_status(edit db, :missing)) == rule

  var found = sample_state()
  set_status(edit found, found_by("ann", "anns", "pool"), [])
  expect broken_rule("bo", from: copy found, db => set_status(edit db, :missing, [])) == rule
  end_anns_sweep(edit found, :finished)
  expect broken_rule("ann", from: found, db => set_status(edit db, :missing, [])) == rule
}

test "nothing is closed as not found while a likely place is untried" {
  var swept = sample_state()
  end_anns_sweep(edit swept, :finished)
  expect broken_rule("cleo", from: copy swept, db => set_status(edit db, :not_found))
    == "nothing is closed as not found while a likely place is untried"
  swept.sweeps.insert("bos", Sweep {
    ..sweep_of("spa", "bo"),
    end: End { outcome: :finished, at: now },
  })

  expect broken_rule("cleo", from: swept, db => set_status(edit db, :not_found, [])) is none
}

test "only a missing item is found, and in its finder's own name" {
  rule = "only a missing item is found, and in its finder's own name"
  expect broken_rule("bo", db => set_status(edit db, found_by("bo"))) is none
  expect broken_rule("bo", db => set_status(edit db, found_by("ann"))) == rule
  expect broken_rule("cleo", from: found_by_bo(), db => set_status(edit db, found_by("cleo")))
    == rule
}

test "a find only belongs to its finder's sweep of that place" {
  rule = "a find only belongs to its finder's sweep of that place"
  at_the_pool = found_by("ann", "anns", "pool")
  expect broken_rule("ann", db => set_status(edit db, at_the_pool, [])) is none
  expect broken_rule("ann", db => set_status(edit db, found_by("ann", "anns", "spa"), [])) == rule
  expect broken_rule("bo", db => set_status(edit db, found_by("bo", "anns", "pool"), [])) == rule

  var swept = sample_state()
  end_anns_sweep(edit swept, :finished)
  expect broken_rule("ann", from: swept, db => set_status(edit db, at_the_pool, [])) == rule
}

test "a find says how many handovers came before it" {
  :found(find) = found_by("bo", "anns", "pool") else panic("that's a find")
  handovers = each(0, 1, 2)
  broken = broken_rule("bo", from: handed_to_bo(), db => {
    set_status(edit db, :found(Find { ..find, handovers }), [])
  })

  rule = "a find only belongs to its finder's sweep of that place"
  expect broken == if handovers == 1 { none } else { some(rule) }
}

test "a find can't be undone once its sweep has been handed over" {
  finder = each("ann", "cleo")
  var sample = sample_state()
  _ = sample.sweeps.update("anns", it => { it.searcher_id = finder })
  set_status(edit sample, found_by(finder, "anns", "pool"), [])
  expect broken_rule(finder, from: copy sample, db => set_status(edit db, :missing, [])) is none

  hand_over(edit sample)
  if each(true, false) { hand_over(edit sample, to: finder) }
  expect broken_rule(finder, from: sample, db => set_status(edit db, :missing, []))
    == "a find can't be undone once its sweep has been handed over"
}

test "only a clerk asks for another look" {
  rule = "only a clerk asks for another look"
  expect broken_rule("cleo", db => set_status(edit db, :missing)) is none
  expect broken_rule(each("ann", "bo"), db => set_status(edit db, :missing)) == rule

  // A find can't be used to cancel a sweep that has been finished.
  var swept = sample_state()
  end_anns_sweep(edit swept, :finished)
  expect broken_rule("bo", from: copy swept, db => set_status(edit db, found_by("bo"), [])) is none
  expect broken_rule("bo", from: swept, db => set_status(edit db, found_by("bo"))) == rule
}

test "a sweep never counts for an item that was taken off its list" {
  rule = "a sweep never counts for an item that was taken off its list"
  expect broken_rule("cleo", db => set_status(edit db, each(found_by("cleo"), :withdrawn), []))
    == rule
  expect broken_rule("cleo", from: found_by_bo(), db => set_status(edit db, :missing, [])) == rule
}

test "a sweep that found the wrong item doesn't count for it" {
  var found = sample_state()
  set_status(edit found, found_by("ann", "anns"), [])
  expect broken_rule("ann", from: copy found, db => set_status(edit db, :missing, [])) is none
  end_anns_sweep(edit found, :finished)
  expect broken_rule("cleo", from: copy found, db => set_status(edit db, :missing)) is none
  expect broken_rule("cleo", from: found, db => set_status(edit db, :missing, []))
    == "a sweep that found the wrong item doesn't count for it"
}

test "a sweep only goes on counting if its find is undone within two minutes" {
  (delay, is_allowed) = each((2m, true), (2m + 1ms, false))
  var found = sample_state()
  set_status(edit found, found_by("ann", "anns", "pool", at: now - delay), [])
  expect broken_rule("ann", from: found, db => set_status(edit db, :missing, []))
    == if is_allowed {
      none
    } else {
      some("a sweep that found the wrong item doesn't count for it")
    }
}

test "a late undo sets aside just its own sweep, a slip sets none aside, and each says which it was" {
  untrue = "an item's history says what was really done"
  for_clerks = "only a clerk asks for another look"
  late = Happening.find_undone_late("anns")
  cases: List<(Duration, Happening, List<Text>, Text?)> = [
    (3m, late, ["anns"], none),
    (3m, late, ["anns", "bos"], for_clerks),
    (3m, :find_undone_late("bos"), ["anns"], untrue),
    (3m, :find_undone, ["anns"], untrue),
    (2m, :find_undone, ["anns"], for_clerks),
    (2m, late, [], untrue),
  ]

  (delay, what, set_aside, rule) = cases[each(0..cases.size)]
  var found = sample_state()
  set_status(edit found, found_by("ann", "anns", "pool", at: now - delay), [])
  expect broken_rule("ann", from: found, adds_history: false, db => {
    set_status(edit db, :missing, set_aside)
    db.events.put((1, 1), event_by("ann", what))
  }) == rule
}
