// How a change may treat items. rules.stet names each of these, and runs it after every change.
import ./history_rules { new_happening }
import ./hunts
import ./item { Item }
import ./state { State }

pub fn reports_are_kept(before: State, after: State, is_clerk: Bool) -> Bool {
  reports_stay = after.items.all_changes(before.items, (_, old_item, new_item) => {
    new_item is some(item) and (is_clerk or old_item?.report == item.report)
  })

  reports_stay and after.owners.all_changes(before.owners, (_, _, _) => is_clerk)
}

// All that can happen to a closed report is that it's put back as it was. If it wasn't found, it
// can be matched in the same step.
pub fn closed_reports_only_reopen(before: State, after: State) -> Bool {
  items_stay = after.items.all_changes(before.items, (_, old_item, new_item) => {
    was = old_item else return true
    match was.status {
      :missing | :found(_) => true
      :returned(find) | :uncollected(find) => new_item == Item { ..was, status: :found(find) }
      :not_found if new_item?.find() is some(find) => find.tag is not none
        and new_item == Item { ..was, status: :found(find) }
      :not_found | :withdrawn => new_item == Item { ..was, status: :missing }
    }
  })

  items_stay and after.owners.all_changes(before.owners, (number, _, _) => {
    before.items.get(number)?.is_closed() != true
  })
}

// A search in a place that doesn't exist would be on no board, and could never run out.
pub fn likely_places_are_real(before: State, after: State) -> Bool {
  after.items.all_new_values(
    before.items,
    item => item.report.place_ids,
    ids => { ids.all(id => after.places.has(id)) },
  )
}

pub fn last_seen_is_past(before: State, after: State, now: Moment) -> Bool {
  after.items.all_new_values(before.items, item => item.report.last_seen, at => at <= now)
}

pub fn finds_are_honest(before: State, after: State, user_id: Str) -> Bool {
  after.items.all_changes(before.items, (_, old_item, new_item) => {
    find = new_item?.find() else return true
    was_missing =
      old_item?.status == :missing or (old_item?.status == :not_found and find.tag is not none)
    old_item?.find() == find or (was_missing and find.finder_id == user_id)
  })
}

// A find's sweep isn't set aside, and lets the find be undone, so it mustn't be just any sweep.
pub fn finds_name_own_sweep(before: State, after: State) -> Bool {
  after.items.all_changes(before.items, (_, old_item, new_item) => {
    find = new_item?.find() else return true
    id = find.sweep_id else return true
    old_item?.find() == find
      or (before.sweeps.get(id) is some(sweep)
        and sweep.is_underway()
        and sweep.searcher_id == find.finder_id
        and sweep.place_id == find.place_id
        and sweep.handovers == find.handovers)
  })
}

// Anyone else can only report a find, or undo their own until their sweep ends.
pub fn only_clerks_close_reports(
  before: State,
  after: State,
  user_id: Str,
  is_clerk: Bool,
) -> Bool {
  is_clerk or after.items.all_changes(before.items, (_, old_item, new_item) => {
    match (old_item?.status, new_item?.status) {
      (some(:missing), some(:found(_))) => true
      (some(:found(find)), some(:missing)) => find.finder_id == user_id
        and find.sweep_id is some(id)
        and before.sweeps.get(id)?.is_underway() == true
      (old_status, new_status) => old_status == new_status
    }
  })
}

// Once its sweep has been handed over, a find stands unless a clerk says that it's the wrong item.
pub fn handovers_settle_finds(before: State, after: State, is_clerk: Bool) -> Bool {
  after.items.all_changes(before.items, (number, old_item, new_item) => {
    find = old_item?.find() else return true
    sweep = before.sweeps.get(find.sweep_id else return true) else return true
    sweep.handovers == find.handovers
      or new_item?.find() == find
      or (is_clerk and new_happening(before, after, number) == :find_rejected)
  })
}

// Setting a sweep aside is how another look is asked for. A find does it too, but only to the
// sweeps that it interrupts, and a late undo only to the sweep that made the find.
pub fn only_clerks_ask_for_looks(before: State, after: State, now: Moment, is_clerk: Bool) -> Bool {
  is_clerk or after.items.all_changes(before.items, (_, old_item, new_item) => {
    (some(was), some(item)) = (old_item, new_item) else return true
    is_find = was.is_missing() and item.status is :found(_)
    is_late_undo = item.is_missing() and was.find() is some(find) and now - find.at > 2m
    item.set_aside.all(id => {
      was.set_aside.has(id)
        or (is_find and before.sweeps.get(id)?.is_underway() == true)
        or (is_late_undo and was.find()?.sweep_id == id)
    })
  })
}

// When an item stops being missing, everyone else's sweep that's under way is set aside for it, and
// a sweep that has been set aside stays that way.
pub fn interrupted_sweeps_dont_count(before: State, after: State) -> Bool {
  after.items.all_changes(before.items, (number, old_item, new_item) => {
    (some(was), some(item)) = (old_item, new_item) else return true
    if not was.set_aside.all(id => item.set_aside.has(id)) { return false }
    if not was.is_missing() or item.is_missing() { return true }
    hunts.of(before, number, was).visits.all((id, visit) => {
      visit.is_finished or item.set_aside.has(id) or item.find()?.sweep_id == id
    })
  })
}

// The one exception is a find that's undone within two minutes, while its sweep goes on.
pub fn wrong_finds_dont_count(before: State, after: State, now: Moment) -> Bool {
  after.items.all_changes(before.items, (_, old_item, new_item) => {
    (some(was), some(item)) = (old_item, new_item) else return true
    find = was.find() else return true
    id = find.sweep_id else return true
    item.find() == find
      or item.set_aside.has(id)
      or (item.is_missing()
        and now - find.at <= 2m
        and after.sweeps.get(id) is some(sweep)
        and sweep.is_underway())
  })
}

pub fn not_found_comes_last(before: State, after: State) -> Bool {
  after.items.all_changes(before.items, (number, old_item, new_item) => {
    if new_item?.status != :not_found { return true }
    old_item is some(was)
      and new_item?.report == was.report
      and hunts.of(before, number, was).is_exhausted()
  })
}
