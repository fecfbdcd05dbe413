// How a change may treat things, and record that. rules.stet names each of these.
import ./history_rules
import ./revision { TimeMove }
import ./state { State }
import ./thing { Amendment, Deed, Details, Thing, ThingEvent }

pub fn things_are_kept(before: State, after: State, is_clerk: Bool) -> Bool {
  after.things.all_changes(before.things, (_, old_thing, new_thing) => {
    new_thing is not none and (is_clerk or old_thing is none)
  })
}

pub fn found_at_is_past(before: State, after: State, now: Moment) -> Bool {
  after.things.all_new_values(before.things, thing => thing.details.found_at, at => at <= now)
}

pub fn found_places_are_real(before: State, after: State) -> Bool {
  after.things.all_new_values(
    before.things,
    thing => thing.details.place_id,
    id => after.places.has(id),
  )
}

// What this change added to the thing's history, if anything.
pub fn new_deed(before: State, after: State, tag: Int) -> Deed? {
  after.thing_events.get((tag, before.thing_events.count_under(tag)))?.what
}

pub fn thing_history_only_grows(before: State, after: State, user_id: Str) -> Bool {
  is_recorded = after.things.all_changes(before.things, (tag, _, _) => {
    after.thing_events.count_under(tag) > before.thing_events.count_under(tag)
  })

  is_recorded and after.thing_events.all_changes(before.thing_events, (_, old_event, new_event) => {
    old_event is none and new_event?.user_id == user_id
  })
}

// A new event comes next in its thing's history, has the real time, and says what was done.
pub fn thing_history_is_true(before: State, after: State, now: Moment) -> Bool {
  after.thing_events.all_changes(before.thing_events, ((tag, position), _, new_event) => {
    event = new_event else return true
    thing = after.things.get(tag) else return false
    position == before.thing_events.count_under(tag)
      and event.at == now
      and describes(before, event, tag, thing)
  })
}

fn describes(before: State, event: ThingEvent, tag: Int, thing: Thing) -> Bool {
  was = before.things.get(tag)
    else return thing.is_on_shelf()
      and event.what is :logged(_, _)
      and event.what.place_id() == thing.details.place_id

  if thing.details != was.details and event.what is not :edited(_) { return false }
  match (event.what, was.status) {
    (:edited(amendment), :on_shelf) =>
      thing.is_on_shelf() and tells_of_edit(before, amendment, was.details, thing.details)
    (:taken_off(removal), :on_shelf) => thing.status == :taken_off(removal)
    (:put_back, :taken_off(_)) => thing.is_on_shelf()
    (:ruled_out(_), :on_shelf) => thing.is_on_shelf()
    (:with_report(number, :matched), :on_shelf) => thing.number() == number
    (:with_report(number, :wrong_item), :matched(its)) => its == number and thing.is_on_shelf()
    (:with_report(number, :returned | :uncollected | :reopened), :matched(its)) =>
      its == number and thing == was
    else => false
  }
}

// Whether something was changed, and the amendment has each difference and no others.
fn tells_of_edit(before: State, amendment: Amendment, was: Details, details: Details) -> Bool {
  is_worded_alike =
    details.name == was.name and details.kind == was.kind and details.description == was.description
  time = TimeMove { from: was.found_at, to: details.found_at }
  details != was
    and amendment.is_reworded != is_worded_alike
    and amendment.found_at == (if time.from == time.to { none } else { some(time) })
    and match amendment.place {
      none => details.place_id == was.place_id
      some(moved) => details.place_id != was.place_id
        and history_rules.is_called(before, was.place_id, moved.from)
        and history_rules.is_called(before, details.place_id, moved.to)
    }
}

// A note is part of a line in the history, though it's saved apart from it.
pub fn notes_are_fixed(before: State, after: State) -> Bool {
  after.notes.all_changes(before.notes, (key, old_note, _) => {
    old_note is none
      and not before.thing_events.has(key)
      and after.thing_events.get(key)?.what is some(:taken_off(_))
  })
}
