// These break each rule about handovers on purpose, as state.tests does the others.
import ./item { Find }
import ./signature { Signature }
import ./state { broken_rule, end_anns_sweep, found_by, now, sample_state, set_status }
import ./sweep { End, Handover, Outcome, Party }

fn party(id: Str) -> Party {
  Party { id, signature: Signature { person: id, place: "pool" } }
}

// Hands Ann's sweep of the pool over, with a true record.
fn hand_over(edit db: State, to: Str = "bo") {
  was = db.sweeps.get("anns") else panic("that's in the sample")
  (giver, taker, handovers) = (party(was.searcher_id), party(to), was.handovers + 1)
  db.sweeps.put("anns", Sweep { ..was, searcher_id: to, signature: taker.signature, handovers })
  db.handovers.put(("anns", handovers), Handover { giver, taker, at: now, note: "" })
}

fn handed_to_bo() -> State {
  var sample = sample_state()
  hand_over(edit sample)
  sample
}

// The rule that's broken if Ann hands her sweep to Bo, but saves it altered like this.
fn broken_by_sweep(alter: fn(edit Sweep)) -> Text? {
  broken_rule("ann", db => {
    hand_over(edit db)
    _ = db.sweeps.update("anns", it => alter(edit it))
  })
}

fn broken_by_record(alter: fn(edit Handover)) -> Text? {
  broken_rule("ann", db => {
    hand_over(edit db)
    _ = db.handovers.update(("anns", 1), it => alter(edit it))
  })
}

test "only its searcher hands a sweep over, and to someone else" {
  rule = "only its searcher hands a sweep over, and to someone else"
  expect broken_rule("ann", db => hand_over(edit db)) is none
  expect broken_rule(each("bo", "cleo"), db => hand_over(edit db)) == rule
  expect broken_rule("ann", db => hand_over(edit db, to: "ann")) == rule
  expect broken_rule("ann", from: handed_to_bo(), db => hand_over(edit db, to: "cleo")) == rule
  expect broken_rule("bo", from: handed_to_bo(), db => hand_over(edit db, to: "cleo")) is none
}

test "after a handover, only the colleague finishes the sweep or leaves it" {
  outcome = each(Outcome.finished, Outcome.left)
  expect broken_rule("bo", from: handed_to_bo(), db => end_anns_sweep(edit db, outcome)) is none
  expect broken_rule("ann", from: handed_to_bo(), db => end_anns_sweep(edit db, outcome))
    == "only its searcher finishes a sweep, and only a clerk takes one back"
}

test "a handover changes nothing but the searcher, and never ends or revives a sweep" {
  rule = "a sweep's list never changes, and it ends only once"
  expect broken_by_sweep(it => it.list.push(3)) == rule
  expect broken_by_sweep(it => { it.started_at = now }) == rule
  expect broken_by_sweep(it => { it.place_id = "spa" }) == rule
  expect broken_by_sweep(it => { it.end = End { outcome: :finished, at: now } }) == rule

  var left = sample_state()
  end_anns_sweep(edit left, :left)
  expect broken_rule("ann", from: left, db => hand_over(edit db)) == rule
}

test "each handover is recorded as it happened, and never changes" {
  rule = "each handover is recorded as it happened, and never changes"
  expect broken_by_record(it => { it.giver = party("cleo") }) == rule
  expect broken_by_record(it => { it.taker = party("cleo") }) == rule
  expect broken_by_record(it => { it.at = now - 1m }) == rule
  expect broken_by_sweep(it => { it.handovers = 0 }) == rule
  expect broken_rule("ann", db => {
    hand_over(edit db)
    db.handovers.remove(("anns", 1))
  }) == rule

  made_up = Handover { giver: party("bo"), taker: party("bo"), at: now, note: "" }
  expect broken_rule(
    "bo",
    from: handed_to_bo(),
    db => db.handovers.put(("anns", each(1, 2)), made_up),
  ) == rule
  expect broken_rule("cleo", from: handed_to_bo(), db => db.handovers.remove(("anns", 1))) == rule
}

test "a handover has the real names, and reserves just those" {
  unreal = "what's done is signed with the real names"
  expect broken_by_sweep(it => { it.signature = party("ann").signature }) == unreal
  expect broken_by_record(it => { it.giver.signature.place = "spa" }) == unreal
  expect broken_by_record(it => { it.taker.signature.person = "cleo" }) == unreal

  rule = "a name that has signed something stays its signer's"
  name = each("ann", "bo", "cleo")
  var sample = sample_state()
  sample.signers.remove(name)
  without = broken_rule("ann", from: copy sample, db => hand_over(edit db))
  reserving = broken_rule("ann", from: sample, db => {
    hand_over(edit db)
    db.signers.put(name, name)
  })

  expect (without, reserving)
    == if name == "cleo" { (none, some(rule)) } else { (some(rule), none) }
}

test "a handover can't give someone a second place" {
  var sample = sample_state()
  sample.sweeps.insert("bos", Sweep {
    place_id: "spa",
    searcher_id: "bo",
    started_at: now,
    list: [1],
  })

  expect broken_rule("ann", from: sample, db => hand_over(edit db))
    == "each searcher has one place at a time"
}

test "a find can't be undone once its sweep has been handed over" {
  finder = each("ann", "cleo")
  var sample = sample_state()
  _ = sample.sweeps.update("anns", it => { it.searcher_id = finder })
  set_status(edit sample, found_by(finder, "anns", "pool"), [])
  expect broken_rule(finder, from: copy sample, db => set_status(edit db, :missing, [])) is none

  hand_over(edit sample)
  if each(true, false) { hand_over(edit sample, to: finder) }
  expect broken_rule(finder, from: sample, db => set_status(edit db, :missing, []))
    == "a find can't be undone once its sweep has been handed over"
}

test "a find says how many handovers came before it" {
  :found(find) = found_by("bo", "anns", "pool") else panic("that's a find")
  handovers = each(0, 1, 2)
  broken = broken_rule("bo", from: handed_to_bo(), db => {
    set_status(edit db, :found(Find { ..find, handovers }), [])
  })

  rule = "a find only belongs to its finder's sweep of that place"
  expect broken == if handovers == 1 { none } else { some(rule) }
}
