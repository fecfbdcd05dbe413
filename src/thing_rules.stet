// How a change may treat things, and record that. rules.stet names each of these.
import ./state { State }
import ./thing { Thing, ThingEvent }

pub fn things_are_kept(before: State, after: State, is_clerk: Bool) -> Bool {
  after.things.all_changes(before.things, (_, old_thing, new_thing) => {
    new_thing is not none and (is_clerk or old_thing is none)
  })
}

pub fn were_found_by(before: State, after: State, now: Moment) -> Bool {
  after.things.all_new_values(before.things, thing => thing.details.found_at, at => at <= now)
}

pub fn places_are_real(before: State, after: State) -> Bool {
  after.things.all_new_values(
    before.things,
    thing => thing.details.place_id,
    id => after.places.has(id),
  )
}

pub fn history_only_grows(before: State, after: State, user_id: Str) -> Bool {
  is_recorded = after.things.all_changes(before.things, (tag, _, _) => {
    after.thing_events.count_under(tag) > before.thing_events.count_under(tag)
  })

  is_recorded and after.thing_events.all_changes(before.thing_events, (_, old_event, new_event) => {
    old_event is none and new_event?.user_id == user_id
  })
}

// A new event comes next in its thing's history, has the real time, and says what was done.
pub fn history_is_true(before: State, after: State, now: Moment) -> Bool {
  after.thing_events.all_changes(before.thing_events, ((tag, position), _, new_event) => {
    event = new_event else return true
    thing = after.things.get(tag) else return false
    position == before.thing_events.count_under(tag)
      and event.at == now
      and describes(before, event, tag, thing)
  })
}

fn describes(before: State, event: ThingEvent, tag: Int, thing: Thing) -> Bool {
  not before.things.has(tag) and event.what == :logged(thing.details.place_id)
}
