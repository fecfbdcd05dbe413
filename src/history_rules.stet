// How a change has to be recorded. rules.stet names each of these, and runs it after every change.
import ./hunts
import ./item { Event, Happening, Item, Report }
import ./revision { Revision, TimeMove }
import ./state { State }

// What this change added to the item's history, if anything.
pub fn new_happening(before: State, after: State, number: Int) -> Happening? {
  after.events.get((number, before.events.count_under(number)))?.what
}

pub fn item_history_only_grows(before: State, after: State, user_id: Str) -> Bool {
  is_recorded = after.items.all_changes(before.items, (number, _, _) => {
    after.events.count_under(number) > before.events.count_under(number)
  })

  is_recorded and after.events.all_changes(before.events, (_, old_event, new_event) => {
    old_event is none and new_event?.user_id == user_id
  })
}

// A guest's details are part of their report, though they're saved apart from it.
pub fn owners_are_recorded(before: State, after: State) -> Bool {
  after.owners.all_changes(before.owners, (number, old_owner, new_owner) => {
    has_new_line = after.events.count_under(number) > before.events.count_under(number)
    old_owner is none or (new_owner is not none and has_new_line)
  })
}

// Otherwise a report could be closed as not found, with no sign that a place was never searched.
pub fn dropped_places_are_recorded(before: State, after: State) -> Bool {
  after.items.all_changes(before.items, (number, old_item, new_item) => {
    (some(was), some(item)) = (old_item, new_item) else return true
    gone = was.report.places_not_in(item.report)
    if gone.is_empty() { return true }
    some(:revised(revision)) = new_happening(before, after, number) else return false
    hunt = hunts.of(before, number, was)
    revision.dropped.map(it => (copy it.id, it.was_tried))
      == gone.map(id => (copy id, hunt.has_tried_in_vain(id)))
  })
}

// A new event comes next in its item's history, has the real time, and says what was done.
pub fn item_history_is_true(before: State, after: State, now: Moment) -> Bool {
  after.events.all_changes(before.events, ((number, position), _, new_event) => {
    event = new_event else return true
    item = after.items.get(number) else return false
    position == before.events.count_under(number)
      and event.at == now
      and describes(before, event, number, item)
  })
}

fn describes(before: State, event: Event, number: Int, item: Item) -> Bool {
  was = before.items.get(number)
    else return event.what is :reported
      and item == Item { report: item.report, reported_at: event.at }

  if item.reported_at != was.reported_at { return false }
  if item.report != was.report and event.what is not :revised(_) { return false }
  if event.what is not :revised(_) | :another_look(_) and loses_a_search(before, was, item) {
    return false
  }

  match (event.what, was.status) {
    (:revised(revision), _) => item.status == was.status
      and tells_of_edit(before, revision, was.report, item.report)
      and if revision.wording is :changed {
        starts_over(before, number, was, item, none)
      } else {
        item.set_aside == was.set_aside
      }
    (:another_look(place_id), :missing) =>
      item.is_missing() and starts_over(before, number, was, item, place_id)
    (:found(find), :missing) =>
      item.status == :found(find) and find.at == event.at and find.tag is none
    (:matched(tag, reopens), :missing | :not_found) => item.status is :found(find)
      and find.tag == tag
      and find.at == event.at
      and reopens == was.is_closed()
    (:match_rejected(tag), :found(find)) => item.is_missing() and find.tag == tag
    (:find_undone | :find_rejected, :found(find)) if find.tag is not none => false
    (:find_undone, :found(find)) =>
      item.is_missing() and find.finder_id == event.user_id and item.set_aside == was.set_aside
    (:find_undone_late(id), :found(find)) => item.is_missing()
      and find.finder_id == event.user_id
      and find.sweep_id == id
      and event.at - find.at > 2m
    (:find_rejected, :found(find)) =>
      item.is_missing() and (find.sweep_id.map(id => item.set_aside.has(id)) else true)
    (:closed(:returned), :found(find)) => item.status == :returned(find)
    (:closed(:uncollected), :found(find)) => item.status == :uncollected(find)
    (:closed(:not_found), :missing) => item.status is :not_found
    (:closed(:withdrawn), :missing) => item.status is :withdrawn
    (:reopened, _) => was.is_closed() and not item.is_closed() and item.find() == was.find()
    (:ruled_out(_), _) => item == was
    else => false
  }
}

// Whether a revision has each difference that bears on the search, and no others.
fn tells_of_edit(before: State, revision: Revision, was: Report, report: Report) -> Bool {
  moved = TimeMove { from: was.last_seen, to: report.last_seen }
  (revision.wording is :same) == (report.name == was.name and report.description == was.description)
    and revision.last_seen == (if moved.from == moved.to { none } else { some(moved) })
    and revision.added.map(it => copy it.id) == report.places_not_in(was)
    and revision.dropped.map(it => copy it.id) == was.places_not_in(report)
    and revision.added.all(it => is_called(before, it.id, it.name))
    and revision.dropped.all(it => is_called(before, it.id, it.name))
}

// Another rule makes sure that the place exists.
pub fn is_called(db: State, place_id: Str, name: Str) -> Bool {
  place = db.places.get(place_id) else return true
  place.details.name == name
}

// Whether a sweep that had ended has been set aside, other than one that made a wrong find.
fn loses_a_search(before: State, was: Item, item: Item) -> Bool {
  item.set_aside.any(id => {
    not was.set_aside.has(id)
      and was.find()?.sweep_id != id
      and before.sweeps.get(id)?.is_underway() != true
  })
}

// Whether just the item's sweeps of this place, or of every place, have now been set aside.
fn starts_over(before: State, number: Int, was: Item, item: Item, place_id: Text?) -> Bool {
  hunts.of(before, number, was).visits.all((id, visit) => {
    item.set_aside.has(id)
      == (was.set_aside.has(id) or place_id is none or place_id == visit.place_id)
  })
}
