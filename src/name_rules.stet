// How a change may treat the names that people read. rules.stet names each of these.
import ./signatures
import ./state { State }

// Each new event, find and sweep has the real names of its person and its place.
pub fn signatures_are_real(before: State, after: State) -> Bool {
  events_are_signed = after.events.all_changes(before.events, (_, old_event, new_event) => {
    (none, some(event)) = (old_event, new_event) else return true
    event.signature == signatures.current(before, event.user_id, event.what.place_id())
  })

  finds_are_signed = after.items.all_changes(before.items, (_, old_item, new_item) => {
    find = new_item?.find() else return true
    old_item?.find() == find
      or find.signature == signatures.current(before, find.finder_id, find.place_id)
  })

  sweeps_are_signed = after.sweeps.all_changes(before.sweeps, (_, old_sweep, new_sweep) => {
    (none, some(sweep)) = (old_sweep, new_sweep) else return true
    sweep.signature == signatures.current(before, sweep.searcher_id, sweep.place_id)
  })

  events_are_signed and finds_are_signed and sweeps_are_signed
}
