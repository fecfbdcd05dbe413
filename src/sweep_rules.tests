// Breaks each rule in sweep_rules.stet on purpose.
import ./rule_samples {
  broken_by_handed_sweep, broken_by_handover, broken_rule, end_anns_sweep, hand_over, handed_to_bo,
  now, party, sample_state, sweep_of,
}
import ./sweep { End, Handover, Outcome }

test "each place has one searcher at a time, and each searcher one place" {
  expect broken_rule("bo", db => db.sweeps.put("new", sweep_of("pool", "bo")))
    == "each place has one searcher at a time"
  expect broken_rule("ann", db => db.sweeps.put("new", sweep_of("spa", "ann")))
    == "each searcher has one place at a time"
}

test "whoever claims a place gets all of its open searches" {
  expect broken_rule("bo", db => db.sweeps.put("new", sweep_of("spa", "bo"))) is none
  bad = each(
    sweep_of("spa", "di"),
    sweep_of("spa", "bo", [1]),
    sweep_of("spa", "bo", [1, 2, 3]),
    Sweep { ..sweep_of("spa", "bo"), started_at: now + 1h },
    Sweep { ..sweep_of("spa", "bo"), end: End { outcome: :finished, at: now } },
  )
  expect broken_rule("bo", db => db.sweeps.put("new", bad))
    == "whoever claims a place gets all of its open searches"
}

test "a sweep's list never changes, and it ends only once" {
  rule = "a sweep's list never changes, and it ends only once"
  expect broken_rule("ann", db => _ = db.sweeps.update("anns", sweep => sweep.list.push(3))) == rule
  expect broken_rule("ann", db => db.sweeps.remove("anns")) == rule

  backdated = End { outcome: :finished, at: now - 1m }
  expect broken_rule("ann", db => _ = db.sweeps.update("anns", it => { it.end = backdated }))
    == rule

  var left = sample_state()
  end_anns_sweep(edit left, :left)
  expect broken_rule("ann", from: left, db => end_anns_sweep(edit db, :finished)) == rule
}

test "only its searcher finishes a sweep, and only a clerk takes one back" {
  rule = "only its searcher finishes a sweep, and only a clerk takes one back"
  outcome = each(Outcome.finished, Outcome.left)
  expect broken_rule("ann", db => end_anns_sweep(edit db, outcome)) is none
  expect broken_rule(each("bo", "cleo"), db => end_anns_sweep(edit db, outcome)) == rule
  expect broken_rule("cleo", db => end_anns_sweep(edit db, :taken_back)) is none
  expect broken_rule("bo", db => end_anns_sweep(edit db, :taken_back)) == rule
}

test "only its searcher hands a sweep over, and to someone else" {
  rule = "only its searcher hands a sweep over, and to someone else"
  expect broken_rule("ann", db => hand_over(edit db)) is none
  expect broken_rule(each("bo", "cleo"), db => hand_over(edit db)) == rule
  expect broken_rule("ann", db => hand_over(edit db, to: "ann")) == rule
  expect broken_rule("ann", from: handed_to_bo(), db => hand_over(edit db, to: "cleo")) == rule
  expect broken_rule("bo", from: handed_to_bo(), db => hand_over(edit db, to: "cleo")) is none
}

test "after a handover, only the colleague finishes the sweep or leaves it" {
  outcome = each(Outcome.finished, Outcome.left)
  expect broken_rule("bo", from: handed_to_bo(), db => end_anns_sweep(edit db, outcome)) is none
  expect broken_rule("ann", from: handed_to_bo(), db => end_anns_sweep(edit db, outcome))
    == "only its searcher finishes a sweep, and only a clerk takes one back"
}

test "a handover changes nothing but the searcher, and never ends or revives a sweep" {
  rule = "a sweep's list never changes, and it ends only once"
  expect broken_by_handed_sweep(it => it.list.push(3)) == rule
  expect broken_by_handed_sweep(it => { it.started_at = now }) == rule
  expect broken_by_handed_sweep(it => { it.place_id = "spa" }) == rule
  expect broken_by_handed_sweep(it => { it.end = End { outcome: :finished, at: now } }) == rule

  var left = sample_state()
  end_anns_sweep(edit left, :left)
  expect broken_rule("ann", from: left, db => hand_over(edit db)) == rule
}

test "each handover is recorded as it happened, and never changes" {
  rule = "each handover is recorded as it happened, and never changes"
  expect broken_by_handover(it => { it.giver = party("cleo") }) == rule
  expect broken_by_handover(it => { it.taker = party("cleo") }) == rule
  expect broken_by_handover(it => { it.at = now - 1m }) == rule
  expect broken_by_handed_sweep(it => { it.handovers = 0 }) == rule
  expect broken_rule("ann", db => {
    hand_over(edit db)
    db.handovers.remove(("anns", 1))
  }) == rule

  made_up = Handover { giver: party("bo"), taker: party("bo"), at: now, note: "" }
  expect broken_rule(
    "bo",
    from: handed_to_bo(),
    db => db.handovers.put(("anns", each(1, 2)), made_up),
  ) == rule
  expect broken_rule("cleo", from: handed_to_bo(), db => db.handovers.remove(("anns", 1))) == rule
}

test "a handover can't give someone a second place" {
  var sample = sample_state()
  sample.sweeps.insert("bos", Sweep {
    place_id: "spa",
    searcher_id: "bo",
    started_at: now,
    list: [1],
  })

  expect broken_rule("ann", from: sample, db => hand_over(edit db))
    == "each searcher has one place at a time"
}
