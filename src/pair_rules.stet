// How a change may treat a report and a thing together. rules.stet names each of these.
import ./item { Happening }
import ./state { State }
import ./suggestions
import ./thing { Deed }

// What this change added to the item's history, if anything.
fn new_happening(before: State, after: State, number: Int) -> Happening? {
  after.events.get((number, before.events.count_under(number)))?.what
}

fn new_deed(before: State, after: State, tag: Int) -> Deed? {
  after.thing_events.get((tag, before.thing_events.count_under(tag)))?.what
}

fn starts_over(what: Happening?) -> Bool {
  what is some(:revised(revision)) and revision.wording is :changed
}

// A pair is ruled out just when both histories say so.
pub fn rulings_are_recorded(before: State, after: State, is_clerk: Bool) -> Bool {
  are_in_both = after.rulings.all_changes(before.rulings, ((number, tag), _, new_ruling) => {
    new_ruling is none
      or (is_clerk
        and new_happening(before, after, number)?.ruled_out_tags().has(tag) == true
        and new_deed(before, after, tag)?.ruled_out_numbers().has(number) == true)
  })

  events_are_true = after.events.all_changes(before.events, ((number, _), _, new_event) => {
    event = new_event else return true
    event.what.ruled_out_tags().all(tag => after.rulings.has((number, tag)))
  })

  deeds_are_true = after.thing_events.all_changes(before.thing_events, ((tag, _), _, new_event) => {
    event = new_event else return true
    event.what.ruled_out_numbers().all(number => after.rulings.has((number, tag)))
  })

  are_in_both and events_are_true and deeds_are_true
}

// A ruling ends just when its thing is edited, or an edit of its report starts the search over.
pub fn rulings_last_until_an_edit(before: State, after: State) -> Bool {
  none_ends_early = after.rulings.all_changes(before.rulings, ((number, tag), _, new_ruling) => {
    new_ruling is not none
      or starts_over(new_happening(before, after, number))
      or new_deed(before, after, tag) is some(:edited(_))
  })

  reports_lose_theirs = after.events.all_changes(before.events, ((number, _), _, new_event) => {
    not starts_over(new_event?.what) or after.rulings.count_under(number) == 0
  })

  things_lose_theirs = after.thing_events.all_changes(
    before.thing_events,
    ((tag, _), _, new_event) => {
      new_event?.what is not some(:edited(_)) or after.rulings.count_by(it => it.tag, tag) == 0
    },
  )

  none_ends_early and reports_lose_theirs and things_lose_theirs
}

// A guest isn't told "not found" while it may be on the shelf, and it isn't thrown away either.
pub fn suggestions_come_first(before: State, after: State) -> Bool {
  reports_wait = after.items.all_changes(before.items, (number, _, new_item) => {
    new_item?.status != :not_found or suggestions.for_report(before, number).is_empty()
  })

  reports_wait and after.things.all_changes(before.things, (tag, _, new_thing) => {
    new_thing?.status != :taken_off(:disposed_of) or suggestions.for_thing(before, tag).is_empty()
  })
}
