// How a change may treat a report and a thing together. rules.stet names each of these.
import ./history_rules { new_happening }
import ./item { Happening }
import ./state { State }
import ./suggestions
import ./thing { MatchStep }
import ./thing_rules { new_deed }

fn starts_over(what: Happening?) -> Bool {
  what is some(:revised(revision)) and revision.wording is :changed
}

// A pair is ruled out just when both histories say so.
pub fn rulings_are_recorded(before: State, after: State, is_clerk: Bool) -> Bool {
  are_in_both = after.rulings.all_changes(before.rulings, ((number, tag), _, new_ruling) => {
    new_ruling is none
      or (is_clerk
        and new_happening(before, after, number)?.ruled_out_tags().has(tag) == true
        and new_deed(before, after, tag)?.ruled_out_numbers().has(number) == true)
  })

  events_are_true = after.events.all_changes(before.events, ((number, _), _, new_event) => {
    event = new_event else return true
    event.what.ruled_out_tags().all(tag => after.rulings.has((number, tag)))
  })

  deeds_are_true = after.thing_events.all_changes(before.thing_events, ((tag, _), _, new_event) => {
    event = new_event else return true
    event.what.ruled_out_numbers().all(number => after.rulings.has((number, tag)))
  })

  are_in_both and events_are_true and deeds_are_true
}

// A ruling ends just when its thing is edited, or an edit of its report starts the search over.
pub fn rulings_last_until_an_edit(before: State, after: State) -> Bool {
  none_ends_early = after.rulings.all_changes(before.rulings, ((number, tag), _, new_ruling) => {
    new_ruling is not none
      or starts_over(new_happening(before, after, number))
      or new_deed(before, after, tag) is some(:edited(_))
  })

  reports_lose_theirs = after.events.all_changes(before.events, ((number, _), _, new_event) => {
    not starts_over(new_event?.what) or after.rulings.count_under(number) == 0
  })

  things_lose_theirs = after.thing_events.all_changes(
    before.thing_events,
    ((tag, _), _, new_event) => {
      new_event?.what is not some(:edited(_)) or after.rulings.count_by(it => it.tag, tag) == 0
    },
  )

  none_ends_early and reports_lose_theirs and things_lose_theirs
}

// A guest isn't told "not found" while it may be on the shelf, and it isn't thrown away either.
pub fn suggestions_come_first(before: State, after: State) -> Bool {
  reports_wait = after.items.all_changes(before.items, (number, _, new_item) => {
    new_item?.status != :not_found or suggestions.for_report(before, number).is_empty()
  })

  reports_wait and after.things.all_changes(before.things, (tag, _, new_thing) => {
    new_thing?.status != :taken_off(:disposed_of) or suggestions.for_thing(before, tag).is_empty()
  })
}

// Nor is it thrown away while a find, which may be wrong, is all that stops it being suggested.
pub fn hidden_suggestions_come_first(before: State, after: State) -> Bool {
  after.things.all_changes(before.things, (tag, _, new_thing) => {
    new_thing?.status != :taken_off(:disposed_of)
      or suggestions.hidden_by_finds(before, tag).is_empty()
  })
}

// A report names a thing just when that thing names the report. Each has room for only one.
pub fn matches_agree(before: State, after: State) -> Bool {
  reports_agree = after.items.all_changes(before.items, (number, old_item, new_item) => {
    (was, now) = (old_item?.tag(), new_item?.tag())
    was == now
      or ((now is not some(tag) or after.things.get(tag)?.number() == number)
        and (was is not some(old_tag) or after.things.get(old_tag)?.number() != number))
  })

  reports_agree and after.things.all_changes(before.things, (tag, old_thing, new_thing) => {
    (was, now) = (old_thing?.number(), new_thing?.number())
    was == now
      or ((now is not some(number) or after.items.get(number)?.tag() == tag)
        and (was is not some(old_number) or after.items.get(old_number)?.tag() != tag))
  })
}

pub fn matches_are_from_the_shelf(before: State, after: State, is_clerk: Bool) -> Bool {
  after.items.all_changes(before.items, (_, old_item, new_item) => {
    find = new_item?.find() else return true
    tag = find.tag else return true
    old_item?.find() == find
      or (is_clerk
        and before.things.get(tag) is some(thing)
        and thing.is_on_shelf()
        and thing.details.place_id == find.place_id)
  })
}

pub fn matched_things_stay(before: State, after: State) -> Bool {
  after.things.all_changes(before.things, (tag, old_thing, new_thing) => {
    number = old_thing?.number() else return true
    new_thing?.status == :on_shelf
      and after.items.get(number)?.status == :missing
      and after.rulings.has((number, tag))
  })
}

// Whatever happens to a report and its thing together is in both of their histories.
pub fn matches_are_recorded(before: State, after: State) -> Bool {
  things_follow = after.events.all_changes(before.events, ((number, _), _, new_event) => {
    step = match_step(new_event?.what) else return true
    tag = tag_in_change(before, after, number) else return true
    new_deed(before, after, tag) == :with_report(number, step)
  })

  things_follow
    and after.thing_events.all_changes(before.thing_events, ((tag, _), _, new_event) => {
      some(:with_report(number, step)) = new_event?.what else return true
      match_step(new_happening(before, after, number)) == step
        and tag_in_change(before, after, number) == tag
    })
}

// The thing that the item is matched to, or was until this change.
fn tag_in_change(before: State, after: State, number: Int) -> Int? {
  if after.items.get(number)?.tag() is some(tag) { tag } else { before.items.get(number)?.tag() }
}

fn match_step(what: Happening?) -> MatchStep? {
  match try what {
    :matched(_, _) => :matched
    :match_rejected(_) => :wrong_item
    :closed(:returned) => :returned
    :closed(:uncollected) => :uncollected
    :reopened => :reopened
    else => none
  }
}
