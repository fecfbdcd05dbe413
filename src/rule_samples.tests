// Sample rows for the tests whose names end in _rules. Those break each rule on purpose. The
// mutations never do, so nothing else would notice if a rule were weakened or removed.
import server/saved_state
import ./item { Event, Find, Happening, Item, Report, Status }
import ./place { Place, PlaceDetails }
import ./revision { AddedPlace, Revision, TimeMove }
import ./roles { Role }
import ./signature { Signature }
import ./state { State }
import ./sweep { End, Handover, Outcome, Party, Sweep }
import ./thing { Deed, Details, Thing, ThingEvent }

pub const now = Moment.epoch() + 10h

// Cleo is a clerk, and Ann and Bo are attendants. Two items may be at the pool or the spa, and Ann
// is searching the pool.
pub fn sample_state() -> State {
  var sample = State()
  for id in ["ann", "bo", "cleo"] {
    sample.names.insert(id, id)
    sample.signers.insert(id, id)
  }

  for id in ["pool", "spa"] { sample.places.insert(id, place_called(id)) }
  for number in 1..=2 { sample.items.insert(number, item_called("Hat")) }
  sample.events.insert((1, 0), event_by("cleo"))
  sample.sweeps.insert("anns", Sweep { ..sweep_of("pool", "ann"), started_at: now - 1h })
  sample
}

// Returns the name of the rule that stops `user_id` from making this edit, if one does.
pub fn broken_rule(
  user_id: Str,
  from: State? = none,
  adds_history: Bool = true,
  make_edit: fn(edit State),
) -> Text? {
  before = from else sample_state()
  role = if user_id == "cleo" { Role.clerk } else { Role.attendant }
  var after = copy before, tx = saved_state.fake_tx(user_id, now, role.rank())
  make_edit(edit after)
  if adds_history {
    for number in 1..=3 { add_true_event(before, edit after, user_id, number) }
  }

  saved_state.run_rules(before, after, edit tx)
  tx.broken_rule.map(error => Text(error.text()))
}

// Records a change to this item, if there was one.
fn add_true_event(before: State, edit after: State, user_id: Str, number: Int) {
  (was, some(item)) = (before.items.get(number), after.items.get(number)) else return
  if was == item { return }
  what: Happening = match (was?.status, item.status) {
    (none, _) => :reported
    (some(:missing), :found(find)) => :found(find)
    (some(:missing), :missing) if was?.report == item.report => :another_look(none)
    (some(:missing), :missing) => :revised(correction(was?.report else item.report, item.report))
    (some(:missing), :not_found) => :closed(:not_found)
    (some(:missing), _) => :closed(:withdrawn)
    (some(:found(find)), _) => if find.finder_id == user_id { :find_undone } else { :find_rejected }
    else => :reopened
  }

  after.events.put((number, before.events.count_under(number)), event_by(user_id, what))
}

// The true revision for an edit that drops no place and keeps the sweeps.
fn correction(was: Report, report: Report) -> Revision {
  moved = TimeMove { from: was.last_seen, to: report.last_seen }
  Revision {
    wording: if report.looks_like(was) { :same } else { :corrected },
    added: report.place_ids
      .filter(id => not was.place_ids.has(id))
      .map(id => AddedPlace { id, name: id }),
    last_seen: if moved.from != moved.to { moved } else { none },
  }
}

// Places and items

pub fn place_called(name: Str) -> Place { Place { details: PlaceDetails { name } } }

pub fn item_called(name: Str, last_seen: Moment = now - 5h) -> Item {
  Item { report: Report { name, last_seen, place_ids: ["pool", "spa"] }, reported_at: now }
}

pub fn event_by(user_id: Str, what: Happening = :reported) -> Event {
  signature = Signature { person: user_id, place: what.place_id() else "" }
  Event { what, user_id, at: now, signature }
}

pub fn found_by(
  finder_id: Str,
  sweep_id: Text? = none,
  place_id: Str = "spa",
  at: Moment = now,
) -> Status {
  signature = Signature { person: finder_id, place: place_id }
  :found(Find { place_id, spot: "", finder_id, sweep_id, at, signature })
}

pub fn set_status(edit db: State, status: Status, set_aside: List<Text> = ["anns"]) {
  db.items.put(1, Item { ..item_called("Hat"), status, set_aside })
}

// Sweeps

pub fn sweep_of(place_id: Str, searcher_id: Str, list: List<Int> = [1, 2]) -> Sweep {
  signature = Signature { person: searcher_id, place: place_id }
  Sweep { place_id, searcher_id, started_at: now, list, signature }
}

pub fn end_anns_sweep(edit db: State, outcome: Outcome) {
  _ = db.sweeps.update("anns", sweep => { sweep.end = End { outcome, at: now } })
}

pub fn party(id: Str) -> Party {
  Party { id, signature: Signature { person: id, place: "pool" } }
}

// Hands Ann's sweep of the pool over, with a true record.
pub fn hand_over(edit db: State, to: Str = "bo") {
  was = db.sweeps.get("anns") else panic("that's in the sample")
  (giver, taker, handovers) = (party(was.searcher_id), party(to), was.handovers + 1)
  db.sweeps.put("anns", Sweep { ..was, searcher_id: to, signature: taker.signature, handovers })
  db.handovers.put(("anns", handovers), Handover { giver, taker, at: now, note: "" })
}

pub fn handed_to_bo() -> State {
  var sample = sample_state()
  hand_over(edit sample)
  sample
}

// The rule that's broken if Ann hands her sweep to Bo, but saves it altered like this.
pub fn broken_by_handed_sweep(alter: fn(edit Sweep)) -> Text? {
  broken_rule("ann", db => {
    hand_over(edit db)
    _ = db.sweeps.update("anns", it => alter(edit it))
  })
}

// The same, if it's the record of that handover that she alters.
pub fn broken_by_handover(alter: fn(edit Handover)) -> Text? {
  broken_rule("ann", db => {
    hand_over(edit db)
    _ = db.handovers.update(("anns", 1), it => alter(edit it))
  })
}

// Things

pub fn hat(place_id: Str = "pool", found_at: Moment = now - 1h) -> Thing {
  Thing { details: Details { name: "Hat", place_id, found_at } }
}

// The usual sample, with H1 on the shelf.
pub fn with_hat() -> State {
  var sample = sample_state()
  save(edit sample, "ann", 1, hat(), :logged("pool", none))
  sample
}

pub fn deed_by(user_id: Str, what: Deed) -> ThingEvent {
  signature = Signature { person: user_id, place: what.place_id() else "" }
  ThingEvent { what, user_id, at: now, signature }
}

pub fn save(edit db: State, user_id: Str, tag: Int, thing: Thing, what: Deed) {
  db.things.put(tag, thing)
  db.thing_events.put((tag, db.thing_events.count_under(tag)), deed_by(user_id, what))
}
