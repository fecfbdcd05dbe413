// These break each rule about a report and a thing on purpose, as state.tests does with the rest.
import ./revision { Revision, Wording }
import ./state { broken_rule, end_anns_sweep, event_by }
import ./thing { Amendment, PlaceMove, Ruling, Thing }
import ./thing_rules { hat, save, with_hat }

fn record(edit db: State, user_id: Str, number: Int, what: Happening) {
  db.events.put((number, db.events.count_under(number)), event_by(user_id, what))
}

test "only a clerk rules a pair out, and both histories say so" {
  rule = "only a clerk rules a pair out, and both histories say so"
  cases: List<(Text, List<Int>, List<Int>, Text?)> = [
    ("cleo", [1], [1], none),
    ("ann", [1], [1], rule),
    ("cleo", [], [1], rule),
    ("cleo", [1], [], rule),
    ("cleo", [1, 2], [1], rule),
    ("cleo", [1], [1, 2], rule),
  ]

  (user_id, tags, numbers, broken) = cases[each(0..cases.size)]
  expect broken_rule(user_id, from: with_hat(), db => {
    db.rulings.put((1, 1), Ruling {})
    record(edit db, user_id, 1, :ruled_out(tags))
    save(edit db, user_id, 1, hat(), :ruled_out(numbers))
  }) == broken
}

// Returns the rule that's broken by this edit, when H1 was ruled out for #1, and may no longer be.
fn broken_by_editing(is_lifted: Bool, make_edit: fn(edit State)) -> Text? {
  var sample = with_hat()
  sample.rulings.put((1, 1), Ruling {})
  broken_rule("cleo", from: sample, adds_history: false, db => {
    make_edit(edit db)
    if is_lifted { db.rulings.remove((1, 1)) }
  })
}

fn rename(edit db: State, wording: Wording) {
  _ = db.items.update(1, item => {
    item.report.name = "Cap"
    if wording is :changed { item.set_aside = ["anns"] }
  })

  record(edit db, "cleo", 1, :revised(Revision { wording }))
}

test "a pair stays ruled out just until its thing is edited or its search starts over" {
  rule = "a pair stays ruled out just until its thing is edited or its search starts over"
  moved = Deed.edited(Amendment { place: PlaceMove { from: "pool", to: "spa" } })
  expect broken_by_editing(true, _ => {}) == rule
  expect broken_by_editing(true, db => save(edit db, "cleo", 1, hat("spa"), moved)) is none
  expect broken_by_editing(false, db => save(edit db, "cleo", 1, hat("spa"), moved)) == rule
  expect broken_by_editing(true, db => rename(edit db, :changed)) is none
  expect broken_by_editing(false, db => rename(edit db, :changed)) == rule
  expect broken_by_editing(true, db => rename(edit db, :corrected)) == rule
  expect broken_by_editing(false, db => rename(edit db, :corrected)) is none
}

test "nothing is closed as not found, or disposed of, while it has a suggestion" {
  var sample = with_hat()
  end_anns_sweep(edit sample, :finished)
  _ = sample.items.update(1, item => { item.report.place_ids = ["pool"] })
  sample.rulings.put((2, 1), Ruling {})
  is_ruled_out = each(true, false)
  if is_ruled_out { sample.rulings.put((1, 1), Ruling {}) }

  rule: Text? = if is_ruled_out {
    none
  } else {
    "nothing is closed as not found, or disposed of, while it has a suggestion"
  }

  expect broken_rule("cleo", from: copy sample, db => {
    _ = db.items.update(1, item => { item.status = :not_found })
  }) == rule

  disposed = Thing { ..hat(), status: :taken_off(:disposed_of) }
  expect broken_rule(
    "cleo",
    from: sample,
    db => save(edit db, "cleo", 1, disposed, :taken_off(:disposed_of)),
  ) == rule
}
