// These tests break each rule in rules.stet on purpose. The mutations never do, so nothing else
// would notice if a rule were weakened or removed.
import ./access
import ./item { Find, Happening, Owner, Report, Status }
import ./place { PlaceDetails }
import ./revision { AddedPlace, DroppedPlace, Revision, TimeMove }
import ./signature { Signature }
import ./sweep { End, Outcome }

// Cleo is a clerk, and Ann and Bo are attendants. Two items may be at the pool or the spa, and Ann
// is searching the pool.
pub fn sample_state() -> State {
  var sample = State {}
  for id in ["ann", "bo", "cleo"] {
    sample.names.insert(id, id)
    sample.signers.insert(id, id)
  }

  for id in ["pool", "spa"] { sample.places.insert(id, place_called(id)) }
  for number in 1..=2 { sample.items.insert(number, item_called("Hat")) }
  sample.events.insert((1, 0), event_by("cleo"))
  sample.sweeps.insert("anns", Sweep { ..sweep_of("pool", "ann"), started_at: now - 1h })
  sample
}

pub fn event_by(user_id: Str, what: Happening = :reported) -> Event {
  signature = Signature { person: user_id, place: what.place_id() else "" }
  Event { what, user_id, at: now, signature }
}

fn sweep_of(place_id: Str, searcher_id: Str, list: List<Int> = [1, 2]) -> Sweep {
  signature = Signature { person: searcher_id, place: place_id }
  Sweep { place_id, searcher_id, started_at: now, list, signature }
}

pub fn end_anns_sweep(edit db: State, outcome: Outcome) {
  _ = db.sweeps.update("anns", sweep => { sweep.end = End { outcome, at: now } })
}

pub const now = Moment.epoch() + 10h

fn item_called(name: Str, last_seen: Moment = now - 5h) -> Item {
  Item { report: Report { name, last_seen, place_ids: ["pool", "spa"] }, reported_at: now }
}

fn place_called(name: Str) -> Place { Place { details: PlaceDetails { name } } }

// Returns the name of the rule that stops `user_id` from making this edit, if one does.
pub fn broken_rule(
  user_id: Str,
  from: State? = none,
  adds_history: Bool = true,
  make_edit: fn(edit State),
) -> Text? {
  before = from else sample_state()
  role = if user_id == "cleo" { Role.clerk } else { Role.attendant }
  var after = copy before, tx = saved_state.fake_tx(user_id, now, role.rank())
  make_edit(edit after)
  if adds_history {
    for number in 1..=3 { add_true_event(before, edit after, user_id, number) }
  }

  saved_state.run_rules(before, after, edit tx)
  tx.broken_rule.map(error => Text(error.text()))
}

// Records a change to this item, if there was one.
fn add_true_event(before: State, edit after: State, user_id: Str, number: Int) {
  (was, some(item)) = (before.items.get(number), after.items.get(number)) else return
  if was == item { return }
  what: Happening = match (was?.status, item.status) {
    (none, _) => :reported
    (some(:missing), :found(find)) => :found(find)
    (some(:missing), :missing) if was?.report == item.report => :another_look(none)
    (some(:missing), :missing) => :revised(correction(was?.report else item.report, item.report))
    (some(:missing), :not_found) => :closed(:not_found)
    (some(:missing), _) => :closed(:withdrawn)
    (some(:found(find)), _) => if find.finder_id == user_id { :find_undone } else { :find_rejected }
    else => :reopened
  }

  after.events.put((number, before.events.count_under(number)), event_by(user_id, what))
}

// The true revision for an edit that drops no place and keeps the sweeps.
fn correction(was: Report, report: Report) -> Revision {
  moved = TimeMove { from: was.last_seen, to: report.last_seen }
  Revision {
    wording: if report.looks_like(was) { :same } else { :corrected },
    added: report.place_ids
      .filter(id => not was.place_ids.has(id))
      .map(id => AddedPlace { id, name: id }),
    last_seen: if moved.from != moved.to { moved } else { none },
  }
}

test "only a clerk can set someone else's name" {
  expect broken_rule(each("ann", "cleo"), db => db.names.put("ann", "Ann")) is none
  expect broken_rule("bo", db => db.names.put("ann", "Ann"))
    == "only a clerk can set someone else's name"
}

test "a repair skips the rules, but the change after it doesn't" {
  expect broken_rule("bo", db => {
    db.mark_as_repair()
    db.names.put("ann", "Ann")
  }) is none

  var repaired = sample_state()
  repaired.mark_as_repair()
  rule = "only a clerk can set someone else's name"
  expect broken_rule("bo", from: copy repaired, db => db.names.put("ann", "Ann")) == rule
  expect broken_rule("bo", from: repaired, db => { db = State() }) == rule
}

test "only a clerk changes places, and none is deleted" {
  rule = "only a clerk changes places, and none is deleted"
  expect broken_rule("cleo", db => db.places.put("gym", place_called("Gym"))) is none
  expect broken_rule("ann", db => db.places.put(each("gym", "spa"), place_called("Gym"))) == rule
  expect broken_rule("cleo", db => db.places.remove("spa")) == rule
}

test "only a clerk writes a report, and none is deleted" {
  rule = "only a clerk writes a report, and none is deleted"
  expect broken_rule("cleo", db => db.items.put(each(2, 3), item_called("Key"))) is none
  expect broken_rule("ann", db => db.items.put(each(2, 3), item_called("Key"))) == rule
  expect broken_rule("ann", db => db.owners.put(1, access.for_clerks(Owner { name: "Ann" })))
    == rule
  expect broken_rule("cleo", db => db.items.remove(2)) == rule
}

test "nothing was last seen in the future" {
  expect broken_rule("cleo", db => db.items.put(2, item_called("Key", now))) is none
  expect broken_rule("cleo", db => db.items.put(each(2, 3), item_called("Key", now + 1ms)))
    == "nothing was last seen in the future"
}

test "whoever claims a place gets all of its open searches" {
  expect broken_rule("bo", db => db.sweeps.put("new", sweep_of("spa", "bo"))) is none
  bad = each(
    sweep_of("spa", "di"),
    sweep_of("spa", "bo", [1]),
    sweep_of("spa", "bo", [1, 2, 3]),
    Sweep { ..sweep_of("spa", "bo"), started_at: now + 1h },
    Sweep { ..sweep_of("spa", "bo"), end: End { outcome: :finished, at: now } },
  )
  expect broken_rule("bo", db => db.sweeps.put("new", bad))
    == "whoever claims a place gets all of its open searches"
}

test "a sweep's list never changes, and it ends only once" {
  rule = "a sweep's list never changes, and it ends only once"
  expect broken_rule("ann", db => _ = db.sweeps.update("anns", sweep => sweep.list.push(3))) == rule
  expect broken_rule("ann", db => db.sweeps.remove("anns")) == rule

  backdated = End { outcome: :finished, at: now - 1m }
  expect broken_rule("ann", db => _ = db.sweeps.update("anns", it => { it.end = backdated }))
    == rule

  var left = sample_state()
  end_anns_sweep(edit left, :left)
  expect broken_rule("ann", from: left, db => end_anns_sweep(edit db, :finished)) == rule
}

test "only its searcher finishes a sweep, and only a clerk takes one back" {
  rule = "only its searcher finishes a sweep, and only a clerk takes one back"
  outcome = each(Outcome.finished, Outcome.left)
  expect broken_rule("ann", db => end_anns_sweep(edit db, outcome)) is none
  expect broken_rule(each("bo", "cleo"), db => end_anns_sweep(edit db, outcome)) == rule
  expect broken_rule("cleo", db => end_anns_sweep(edit db, :taken_back)) is none
  expect broken_rule("bo", db => end_anns_sweep(edit db, :taken_back)) == rule
}

test "each place has one searcher at a time, and each searcher one place" {
  expect broken_rule("bo", db => db.sweeps.put("new", sweep_of("pool", "bo")))
    == "each place has one searcher at a time"
  expect broken_rule("ann", db => db.sweeps.put("new", sweep_of("spa", "ann")))
    == "each searcher has one place at a time"
}

pub fn found_by(
  finder_id: Str,
  sweep_id: Text? = none,
  place_id: Str = "spa",
  at: Moment = now,
) -> Status {
  signature = Signature { person: finder_id, place: place_id }
  :found(Find { place_id, spot: "", finder_id, sweep_id, at, signature })
}

pub fn set_status(edit db: State, status: Status, set_aside: List<Text> = ["anns"]) {
  db.items.put(1, Item { ..item_called("Hat"), status, set_aside })
}

fn found_by_bo() -> State {
  var sample = sample_state()
  set_status(edit sample, found_by("bo"))
  sample
}

test "only a missing item is found, and in its finder's own name" {
  rule = "only a missing item is found, and in its finder's own name"
  expect broken_rule("bo", db => set_status(edit db, found_by("bo"))) is none
  expect broken_rule("bo", db => set_status(edit db, found_by("ann"))) == rule
  expect broken_rule("cleo", from: found_by_bo(), db => set_status(edit db, found_by("cleo")))
    == rule
}

test "a find only belongs to its finder's sweep of that place" {
  rule = "a find only belongs to its finder's sweep of that place"
  at_the_pool = found_by("ann", "anns", "pool")
  expect broken_rule("ann", db => set_status(edit db, at_the_pool, [])) is none
  expect broken_rule("ann", db => set_status(edit db, found_by("ann", "anns", "spa"), [])) == rule
  expect broken_rule("bo", db => set_status(edit db, found_by("bo", "anns", "pool"), [])) == rule

  var swept = sample_state()
  end_anns_sweep(edit swept, :finished)
  expect broken_rule("ann", from: swept, db => set_status(edit db, at_the_pool, [])) == rule
}

test "only a clerk undoes a find that has no sweep under way" {
  rule = "only a clerk closes or reopens a report"
  expect broken_rule("bo", from: found_by_bo(), db => set_status(edit db, :missing)) == rule

  var found = sample_state()
  set_status(edit found, found_by("ann", "anns", "pool"), [])
  expect broken_rule("bo", from: copy found, db => set_status(edit db, :missing, [])) == rule
  end_anns_sweep(edit found, :finished)
  expect broken_rule("ann", from: found, db => set_status(edit db, :missing, [])) == rule
}

test "only a clerk closes or reopens a report" {
  rule = "only a clerk closes or reopens a report"
  expect broken_rule("cleo", db => set_status(edit db, :withdrawn)) is none
  expect broken_rule("ann", db => set_status(edit db, :withdrawn)) == rule
  expect broken_rule("ann", from: found_by_bo(), db => set_status(edit db, :missing)) == rule
}

test "a sweep never counts for an item that was taken off its list" {
  rule = "a sweep never counts for an item that was taken off its list"
  expect broken_rule("cleo", db => set_status(edit db, each(found_by("cleo"), :withdrawn), []))
    == rule
  expect broken_rule("cleo", from: found_by_bo(), db => set_status(edit db, :missing, [])) == rule
}

test "each change to an item is added to its history" {
  rule = "each change to an item is added to its history"
  expect broken_rule("cleo", adds_history: false, db => set_status(edit db, :withdrawn)) == rule
  expect broken_rule("cleo", db => db.events.remove((1, 0))) == rule
  expect broken_rule("ann", db => db.events.put((1, 0), event_by("ann"))) == rule
  expect broken_rule("ann", db => db.events.put((1, 2), event_by("bo"))) == rule
}

test "a sweep that found the wrong item doesn't count for it" {
  var found = sample_state()
  set_status(edit found, found_by("ann", "anns"), [])
  expect broken_rule("ann", from: copy found, db => set_status(edit db, :missing, [])) is none
  end_anns_sweep(edit found, :finished)
  expect broken_rule("cleo", from: copy found, db => set_status(edit db, :missing)) is none
  expect broken_rule("cleo", from: found, db => set_status(edit db, :missing, []))
    == "a sweep that found the wrong item doesn't count for it"
}

test "a sweep only goes on counting if its find is undone within two minutes" {
  (delay, is_allowed) = each((2m, true), (2m + 1ms, false))
  var found = sample_state()
  set_status(edit found, found_by("ann", "anns", "pool", at: now - delay), [])
  expect broken_rule("ann", from: found, db => set_status(edit db, :missing, []))
    == if is_allowed {
      none
    } else {
      some("a sweep that found the wrong item doesn't count for it")
    }
}

test "a late undo sets aside just its own sweep, a slip sets none aside, and each says which it was" {
  untrue = "an item's history says what was really done"
  for_clerks = "only a clerk asks for another look"
  late = Happening.find_undone_late("anns")
  cases: List<(Duration, Happening, List<Text>, Text?)> = [
    (3m, late, ["anns"], none),
    (3m, late, ["anns", "bos"], for_clerks),
    (3m, :find_undone_late("bos"), ["anns"], untrue),
    (3m, :find_undone, ["anns"], untrue),
    (2m, :find_undone, ["anns"], for_clerks),
    (2m, late, [], untrue),
  ]

  (delay, what, set_aside, rule) = cases[each(0..cases.size)]
  var found = sample_state()
  set_status(edit found, found_by("ann", "anns", "pool", at: now - delay), [])
  expect broken_rule("ann", from: found, adds_history: false, db => {
    set_status(edit db, :missing, set_aside)
    db.events.put((1, 1), event_by("ann", what))
  }) == rule
}

test "nothing is closed as not found while a likely place is untried" {
  var swept = sample_state()
  end_anns_sweep(edit swept, :finished)
  expect broken_rule("cleo", from: copy swept, db => set_status(edit db, :not_found))
    == "nothing is closed as not found while a likely place is untried"
  swept.sweeps.insert("bos", Sweep {
    ..sweep_of("spa", "bo"),
    end: End { outcome: :finished, at: now },
  })

  expect broken_rule("cleo", from: swept, db => set_status(edit db, :not_found, [])) is none
}

test "only a clerk asks for another look" {
  rule = "only a clerk asks for another look"
  expect broken_rule("cleo", db => set_status(edit db, :missing)) is none
  expect broken_rule(each("ann", "bo"), db => set_status(edit db, :missing)) == rule

  // A find can't be used to cancel a sweep that has been finished.
  var swept = sample_state()
  end_anns_sweep(edit swept, :finished)
  expect broken_rule("bo", from: copy swept, db => set_status(edit db, found_by("bo"), [])) is none
  expect broken_rule("bo", from: swept, db => set_status(edit db, found_by("bo"))) == rule
}

test "a closed report can only be put back as it was" {
  rule = "a closed report can only be put back as it was"
  :found(find) = found_by("bo") else panic("that's a find")
  (closed, reopened, other) = each(
    (Status.returned(find), Status.found(find), Status.missing),
    (Status.uncollected(find), Status.found(find), Status.returned(find)),
    (Status.withdrawn, Status.missing, Status.not_found),
    (Status.not_found, Status.missing, Status.withdrawn),
  )
  var sample = sample_state()
  set_status(edit sample, closed)
  expect broken_rule("cleo", from: copy sample, db => set_status(edit db, reopened)) is none
  expect broken_rule("cleo", from: copy sample, db => set_status(edit db, other)) == rule

  renamed = Item { ..item_called("Cap"), status: each(closed, reopened), set_aside: ["anns"] }
  expect broken_rule("cleo", from: copy sample, db => db.items.put(1, renamed)) == rule
  lind = access.for_clerks(Owner { name: "Lind" })
  expect broken_rule("cleo", from: copy sample, db => db.owners.put(2, lind)) is none
  expect broken_rule("cleo", from: sample, db => db.owners.put(1, lind)) == rule
}

test "each likely place is one of the resort's" {
  var hat = item_called("Hat")
  hat.report.place_ids = ["pool", "spa", "attic"]
  expect broken_rule("cleo", db => db.items.put(each(2, 3), hat))
    == "each likely place is one of the resort's"
}

test "what's done is signed with the real names" {
  rule = "what's done is signed with the real names"
  signature: Signature? =
    each(none, Signature { person: "ann", place: "spa" }, Signature { person: "bo", place: "pool" })
  sweep = Sweep { ..sweep_of("spa", "bo"), signature }
  expect broken_rule("bo", db => db.sweeps.put("new", sweep)) == rule
  :found(find) = found_by("bo") else panic("that's a find")
  expect broken_rule("bo", db => set_status(edit db, :found(Find { ..find, signature }))) == rule
  event = Event { ..event_by("bo"), what: :found(find), signature }
  expect broken_rule("bo", db => db.events.put((1, 2), event)) == rule
}

test "nobody takes a name that someone else has, or has signed with" {
  rule = "nobody takes a name that someone else has, or has signed with"
  var sample = sample_state()
  sample.names.put("bo", "Robert")
  expect broken_rule("bo", from: copy sample, db => db.names.put("bo", "Bo")) is none
  taken: UserName = each("Bo", "ROBERT")
  expect broken_rule(each("ann", "cleo"), from: sample, db => db.names.put("ann", taken)) == rule
}

test "nor the same name with another kind of i" {
  rule = "nobody takes a name that someone else has, or has signed with"
  var sample = sample_state()
  sample.names.put("bo", "Ali")
  sample.signers.put("işık", "bo")
  taken = each("ALİ", "IŞIK")
  expect broken_rule("bo", from: copy sample, db => db.names.put("bo", taken)) is none
  expect broken_rule("ann", from: sample, db => db.names.put("ann", taken)) == rule
}

test "no word in a new name mixes Latin letters with Greek or Cyrillic ones" {
  rule = "no word in a new name mixes Latin letters with Greek or Cyrillic ones"
  court = place_called("\u{3f9}ourt")
  expect broken_rule("ann", db => db.names.put("ann", "\u{3f9}leo")) == rule
  expect broken_rule("cleo", db => db.places.put(each("spa", "new"), court)) == rule

  var sample = sample_state()
  sample.places.put("spa", court)
  retired = Place { ..court, is_retired: true }
  expect broken_rule("cleo", from: sample, db => db.places.put("spa", retired)) is none
}

test "a name that has signed something stays its signer's" {
  rule = "a name that has signed something stays its signer's"
  expect broken_rule("cleo", db => db.signers.remove("bo")) == rule
  expect broken_rule("ann", db => db.signers.put(each("bo", "di"), "ann")) == rule

  var renamed = sample_state()
  renamed.names.put("bo", "di")
  sweep = Sweep { ..sweep_of("spa", "bo"), signature: Signature { person: "di", place: "spa" } }
  expect broken_rule(
    "bo",
    from: copy renamed,
    adds_history: false,
    db => db.sweeps.put("new", sweep),
  ) == rule
  event = Event { ..event_by("bo"), signature: Signature { person: "di" } }
  expect broken_rule("bo", from: renamed, adds_history: false, db => db.events.put((1, 1), event))
    == rule
}

test "an item's history says what was really done" {
  rule = "an item's history says what was really done"
  withdrawn = event_by("cleo", :closed(:withdrawn))
  expect broken_by_withdrawing(1, withdrawn) is none
  expect broken_by_withdrawing(each(-1, 2), withdrawn) == rule
  expect broken_by_withdrawing(1, Event { ..withdrawn, at: now - 1h }) == rule
}

test "an event can't tell of something else, or of nothing" {
  rule = "an item's history says what was really done"
  :found(find) = found_by("cleo") else panic("that's a find")
  what: Happening = each(
    :reported,
    :found(find),
    :find_undone,
    :find_undone_late("anns"),
    :find_rejected,
    :another_look(none),
    :edited(true),
    :revised(Revision { wording: :changed }),
    :closed(:not_found),
    :closed(:returned),
    :reopened,
  )
  event = event_by("cleo", what)
  expect broken_by_withdrawing(1, event) == rule
  expect broken_rule("cleo", db => db.events.put((1, 1), event)) == rule
}

test "another look sets aside the sweeps that its event says, and a small correction none" {
  rule = "an item's history says what was really done"
  (what, name, is_true) = each(
    (Happening.another_look("pool"), "Hat", true),
    (Happening.revised(Revision { wording: :changed }), "Cap", true),
    (Happening.another_look("spa"), "Hat", false),
    (Happening.revised(Revision { wording: :corrected }), "Cap", false),
    (Happening.revised(Revision {}), "Hat", false),
  )
  broken = broken_rule("cleo", adds_history: false, db => {
    db.items.put(1, Item { ..item_called(name), set_aside: ["anns"] })
    db.events.put((1, 1), event_by("cleo", what))
  })

  expect broken == if is_true { none } else { some(rule) }
}

test "closing a report or rejecting a find doesn't cancel an earlier search" {
  rule = "an item's history says what was really done"
  var swept = sample_state()
  end_anns_sweep(edit swept, :finished)
  expect broken_rule("cleo", from: copy swept, db => set_status(edit db, :withdrawn)) == rule
  set_status(edit swept, found_by("bo"), [])
  expect broken_rule("cleo", from: copy swept, db => set_status(edit db, :missing, [])) is none
  expect broken_rule("cleo", from: swept, db => set_status(edit db, :missing)) == rule
}

fn broken_by_withdrawing(position: Int, event: Event) -> Text? {
  broken_rule("cleo", adds_history: false, db => {
    set_status(edit db, :withdrawn)
    db.events.put((1, position), event)
  })
}

test "a clerk who turns down a find sets its sweep aside, even if that's still under way" {
  var found = sample_state()
  set_status(edit found, found_by("ann", "anns", "pool"), [])
  expect broken_rule("cleo", from: copy found, db => set_status(edit db, :missing)) is none
  expect broken_rule("cleo", from: found, db => set_status(edit db, :missing, []))
    == "an item's history says what was really done"
}

test "an owner is never erased, or changed without a line in the history" {
  rule = "an owner is never erased, or changed without a line in the history"
  var sample = sample_state()
  sample.owners.put(1, access.for_clerks(Owner { name: "Okafor" }))
  lind = access.for_clerks(Owner { name: "Lind" })
  edited = event_by("cleo", :revised(Revision {}))
  expect broken_rule("cleo", from: copy sample, db => {
    db.owners.put(1, lind)
    db.events.put((1, 1), edited)
  }) is none

  expect broken_rule("cleo", from: copy sample, db => db.owners.put(1, lind)) == rule
  expect broken_rule("cleo", from: sample, db => {
    db.owners.remove(1)
    db.events.put((1, 1), edited)
  }) == rule
}

// This edit renames the hat, moves "last seen" past the pool's only sweep, and swaps both of its
// places for the gym. Returns the rule that's broken if its true revision is altered like this.
fn broken_by_misreporting(alter: fn(edit Revision)) -> Text? {
  var swept = sample_state()
  end_anns_sweep(edit swept, :finished)
  swept.places.insert("gym", place_called("Gym"))
  var cap = item_called("Cap", last_seen: now)
  cap.report.place_ids = ["gym"]
  var revision = Revision {
    wording: :corrected,
    added: [AddedPlace { id: "gym", name: "Gym" }],
    dropped: [
      DroppedPlace { id: "pool", name: "pool", was_tried: true },
      DroppedPlace { id: "spa", name: "spa", was_tried: false },
    ],
    last_seen: TimeMove { from: now - 5h, to: now },
  }

  alter(edit revision)
  broken_rule("cleo", from: swept, adds_history: false, db => {
    db.items.put(1, cap)
    db.events.put((1, 1), event_by("cleo", :revised(revision)))
  })
}

test "no place leaves a report without the history saying so, and whether it had been tried" {
  rule = "no place leaves a report without the history saying so, and whether it had been tried"
  expect broken_by_misreporting(_ => {}) is none
  i = each(0, 1)
  expect broken_by_misreporting(it => _ = it.dropped.remove(i)) == rule
  expect broken_by_misreporting(it => { it.dropped[i].was_tried = not it.dropped[i].was_tried })
    == rule
}

test "an edit's event has the real names and times, and leaves nothing out" {
  rule = "an item's history says what was really done"
  expect broken_by_misreporting(it => { it.dropped[1].name = "Gym" }) == rule
  expect broken_by_misreporting(it => { it.added[0].name = "spa" }) == rule
  expect broken_by_misreporting(it => it.added.clear()) == rule
  expect broken_by_misreporting(it => { it.wording = :same }) == rule
  expect broken_by_misreporting(it => { it.wording = :changed }) == rule
  expect broken_by_misreporting(it => { it.last_seen = none }) == rule
  expect broken_by_misreporting(it => { it.last_seen = TimeMove { from: now - 1h, to: now } })
    == rule
}

test "an edit's event can't tell of a change that wasn't made, or be of the kind that says nothing" {
  what: Happening = each(
    :edited(false),
    :revised(Revision { wording: :corrected }),
    :revised(Revision { added: [AddedPlace { id: "spa", name: "spa" }] }),
    :revised(Revision { dropped: [DroppedPlace { id: "spa", name: "spa", was_tried: false }] }),
    :revised(Revision { last_seen: TimeMove { from: now - 5h, to: now - 5h } }),
  )
  expect broken_rule("cleo", db => db.events.put((1, 1), event_by("cleo", what)))
    == "an item's history says what was really done"
}
