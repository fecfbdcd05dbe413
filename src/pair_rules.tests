// Breaks each rule in pair_rules.stet on purpose.
import ./item { Find, Status }
import ./revision { Revision, Wording }
import ./rule_samples { broken_rule, end_anns_sweep, event_by, found_by, hat, save, with_hat }
import ./thing { Amendment, Deed, PlaceMove, Ruling, Thing }

fn record(edit db: State, user_id: Str, number: Int, what: Happening) {
  db.events.put((number, db.events.count_under(number)), event_by(user_id, what))
}

test "only a clerk rules a pair out, and both histories say so" {
  rule = "only a clerk rules a pair out, and both histories say so"
  cases: List<(Text, List<Int>, List<Int>, Text?)> = [
    ("cleo", [1], [1], none),
    ("ann", [1], [1], rule),
    ("cleo", [], [1], rule),
    ("cleo", [1], [], rule),
    ("cleo", [1, 2], [1], rule),
    ("cleo", [1], [1, 2], rule),
  ]

  (user_id, tags, numbers, broken) = cases[each(0..cases.size)]
  expect broken_rule(user_id, from: with_hat(), db => {
    db.rulings.put((1, 1), Ruling {})
    record(edit db, user_id, 1, :ruled_out(tags))
    save(edit db, user_id, 1, hat(), :ruled_out(numbers))
  }) == broken
}

// Returns the rule that's broken by this edit, when H1 was ruled out for #1, and may no longer be.
fn broken_by_editing(is_lifted: Bool, make_edit: fn(edit State)) -> Text? {
  var sample = with_hat()
  sample.rulings.put((1, 1), Ruling {})
  broken_rule("cleo", from: sample, adds_history: false, db => {
    make_edit(edit db)
    if is_lifted { db.rulings.remove((1, 1)) }
  })
}

fn rename(edit db: State, wording: Wording) {
  _ = db.items.update(1, item => {
    item.report.name = "Cap"
    if wording is :changed { item.set_aside = ["anns"] }
  })

  record(edit db, "cleo", 1, :revised(Revision { wording }))
}

test "a pair stays ruled out just until its thing is edited or its search starts over" {
  rule = "a pair stays ruled out just until its thing is edited or its search starts over"
  moved = Deed.edited(Amendment { place: PlaceMove { from: "pool", to: "spa" } })
  expect broken_by_editing(true, _ => {}) == rule
  expect broken_by_editing(true, db => save(edit db, "cleo", 1, hat("spa"), moved)) is none
  expect broken_by_editing(false, db => save(edit db, "cleo", 1, hat("spa"), moved)) == rule
  expect broken_by_editing(true, db => rename(edit db, :changed)) is none
  expect broken_by_editing(false, db => rename(edit db, :changed)) == rule
  expect broken_by_editing(true, db => rename(edit db, :corrected)) == rule
  expect broken_by_editing(false, db => rename(edit db, :corrected)) is none
}

test "nothing is closed as not found, or disposed of, while it has a suggestion" {
  var sample = with_hat()
  end_anns_sweep(edit sample, :finished)
  _ = sample.items.update(1, item => { item.report.place_ids = ["pool"] })
  sample.rulings.put((2, 1), Ruling {})
  is_ruled_out = each(true, false)
  if is_ruled_out { sample.rulings.put((1, 1), Ruling {}) }

  rule: Text? = if is_ruled_out {
    none
  } else {
    "nothing is closed as not found, or disposed of, while it has a suggestion"
  }

  expect broken_rule("cleo", from: copy sample, db => {
    _ = db.items.update(1, item => { item.status = :not_found })
  }) == rule

  disposed = Thing { ..hat(), status: :taken_off(:disposed_of) }
  expect broken_rule(
    "cleo",
    from: sample,
    db => save(edit db, "cleo", 1, disposed, :taken_off(:disposed_of)),
  ) == rule
}

test "nothing is disposed of that would be suggested if a find were turned down" {
  :found(find) = found_by("ann") else panic("that's a find")
  (status, is_ruled_out): (Status, Bool) =
    (each(:found(find), :returned(find), :uncollected(find)), each(true, false))
  var sample = with_hat()
  _ = sample.items.update(1, item => { item.status = status })
  sample.rulings.put((2, 1), Ruling {})
  if is_ruled_out { sample.rulings.put((1, 1), Ruling {}) }

  rule: Text? = if status is :found(_) and not is_ruled_out {
    "nothing is disposed of that would be suggested if a find were turned down"
  } else {
    none
  }

  disposed = Thing { ..hat(), status: :taken_off(:disposed_of) }
  expect broken_after(sample, db => save(edit db, "cleo", 1, disposed, :taken_off(:disposed_of)))
    == rule
}

fn match_by(user_id: Str, tag: Int = 1, place_id: Str = "pool") -> Find {
  :found(find) = found_by(user_id, place_id: place_id) else panic("that's a find")
  Find { ..find, tag }
}

fn set_item(edit db: State, user_id: Str, number: Int, status: Status, what: Happening) {
  _ = db.items.update(number, item => { (item.status, item.set_aside) = (status, ["anns"]) })
  record(edit db, user_id, number, what)
}

fn match_h1(edit db: State, user_id: Str = "cleo", place_id: Str = "pool", reopens: Bool = false) {
  set_item(edit db, user_id, 1, :found(match_by(user_id, place_id: place_id)), :matched(1, reopens))
  save(edit db, user_id, 1, Thing { ..hat(), status: :matched(1) }, :with_report(1, :matched))
}

fn broken_after(from: State, make_edit: fn(edit State)) -> Text? {
  broken_rule("cleo", from: copy from, adds_history: false, make_edit)
}

fn matched() -> State {
  var sample = with_hat()
  match_h1(edit sample)
  sample
}

test "only a clerk matches a thing, and only from the shelf" {
  rule = "only a clerk matches a thing, and only from the shelf"
  expect broken_after(with_hat(), db => match_h1(edit db)) is none
  expect broken_after(with_hat(), db => match_h1(edit db, place_id: "spa")) == rule
  expect broken_after(
    matched(),
    db => set_item(edit db, "cleo", 2, :found(match_by("cleo")), :matched(1, false)),
  ) == rule
  expect broken_rule("ann", from: with_hat(), adds_history: false, db => {
    set_item(edit db, "ann", 1, :found(match_by("ann")), :matched(1, false))
  }) == rule
}

test "a report that wasn't found is only found again by a match, which says that it reopens it" {
  var closed = with_hat()
  set_item(edit closed, "cleo", 1, :not_found, :closed(:not_found))
  expect broken_after(closed, db => match_h1(edit db, reopens: true)) is none
  expect broken_after(closed, db => match_h1(edit db))
    == "an item's history says what was really done"

  rule = "a closed report can only be put back as it was"
  expect broken_after(closed, db => set_item(edit db, "cleo", 1, found_by("cleo"), :reopened))
    == rule
  set_item(edit closed, "cleo", 1, :withdrawn, :closed(:withdrawn))
  expect broken_after(closed, db => match_h1(edit db, reopens: true)) == rule
}

test "a match only ends as the wrong item, with the thing on the shelf and ruled out" {
  expect broken_after(matched(), db => {
    set_item(edit db, "cleo", 1, :missing, :match_rejected(1))
    save(edit db, "cleo", 1, hat(), :with_report(1, :wrong_item))
    db.rulings.put((1, 1), Ruling {})
  }) is none

  expect broken_after(
    matched(),
    db => set_item(edit db, "cleo", 1, :missing, each(:find_undone, :find_rejected)),
  ) == "an item's history says what was really done"

  // The pair had been ruled out before it was matched, so only the report is left behind.
  var sample = matched()
  sample.rulings.put((1, 1), Ruling {})
  expect broken_after(sample, db => save(edit db, "cleo", 1, hat(), :with_report(1, :wrong_item)))
    == "a matched thing only leaves with its report, or back to the shelf and ruled out"
}

test "what's done to a report and its thing is in both histories" {
  thing = Thing { ..hat(), status: :matched(1) }
  cases: List<(Bool, MatchStep?)> = [
    (true, :returned), (true, :uncollected), (true, none), (false, :returned),
  ]
  i = each(0..cases.size)
  (closes_report, step) = cases[i]
  expect broken_after(matched(), db => {
    if closes_report {
      set_item(edit db, "cleo", 1, :returned(match_by("cleo")), :closed(:returned))
    }

    if step is some(it) { save(edit db, "cleo", 1, thing, :with_report(1, it)) }
  })
    == if i == 0 {
      none
    } else {
      some("what's done to a report and its thing is in both histories")
    }
}

// The rules above stop each of these first, so this asks the invariant as a start would.
test "a thing is matched to one report at most, and a report to one thing" {
  expect matches_agree(State(), matched())
  var db = matched()
  match each(1, 2, 3, 4) {
    1 => set_item(edit db, "cleo", 2, :found(match_by("cleo")), :matched(1, false))
    2 => db.things.put(2, Thing { ..hat(), status: :matched(1) })
    3 => db.things.put(1, hat())
    else => set_item(edit db, "cleo", 1, :missing, :match_rejected(1))
  }

  expect not matches_agree(State(), db) and not matches_agree(matched(), db)
}
