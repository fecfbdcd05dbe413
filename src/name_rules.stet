// How a change may treat places, and the names that people read. rules.stet names each of these.
import ./look_alikes { mixes_alphabets }
import ./name_keys { same_person_key, same_spelling_key }
import ./signatures
import ./state { State }
import ./sweep { Handover }

// Old sweeps and finds refer to a place, so it has to stay.
pub fn places_are_kept(before: State, after: State, is_clerk: Bool) -> Bool {
  after.places.all_changes(before.places, (_, _, place) => is_clerk and place is not none)
}

pub fn only_clerks_name_others(before: State, after: State, user_id: Str, is_clerk: Bool) -> Bool {
  is_clerk or after.names.all_changes(before.names, (id, _, _) => id == user_id)
}

// Each new event, find, sweep and handover has the real names of its person and its place.
pub fn signatures_are_real(before: State, after: State) -> Bool {
  events_are_signed = after.events.all_changes(before.events, (_, old_event, new_event) => {
    (none, some(event)) = (old_event, new_event) else return true
    event.signature == signatures.current(before, event.user_id, event.what.place_id())
  })

  finds_are_signed = after.items.all_changes(before.items, (_, old_item, new_item) => {
    find = new_item?.find() else return true
    old_item?.find() == find
      or find.signature == signatures.current(before, find.finder_id, find.place_id)
  })

  sweeps_are_signed = after.sweeps.all_changes(before.sweeps, (_, old_sweep, new_sweep) => {
    sweep = new_sweep else return true
    old_sweep?.searcher_id == sweep.searcher_id
      or sweep.signature == signatures.current(before, sweep.searcher_id, sweep.place_id)
  })

  handovers_are_signed = after.handovers.all_changes(before.handovers, ((id, _), _, row) => {
    (some(Handover { giver, taker, .. }), some(sweep)) =
      (row, after.sweeps.get(id)) else return true
    giver.signature == signatures.current(before, giver.id, sweep.place_id)
      and taker.signature == signatures.current(before, taker.id, sweep.place_id)
  })

  deeds_are_signed = after.thing_events.all_changes(
    before.thing_events,
    (_, old_event, new_event) => {
      (none, some(event)) = (old_event, new_event) else return true
      event.signature == signatures.current(before, event.user_id, event.what.place_id())
    },
  )

  events_are_signed
    and finds_are_signed
    and sweeps_are_signed
    and handovers_are_signed
    and deeds_are_signed
}

pub fn names_arent_shared(before: State, after: State) -> Bool {
  after.names.all_changes(before.names, (id, old_name, new_name) => {
    name = new_name else return true
    (key, spelling) = (same_person_key(name), same_spelling_key(name))
    if old_name is some(was) and same_spelling_key(was) == spelling { return true }
    signers = before.signers.all_with_key(it => it.alike, key).values()
    after.names.count_by(it => it.alike, key) <= 1
      and (before.signers.get(spelling) == id or signers.all(signer => signer == id))
  })
}

pub fn new_names_dont_mix(before: State, after: State) -> Bool {
  after.names.all_new_values(before.names, name => name, name => not mixes_alphabets(name))
    and after.places.all_new_values(
      before.places,
      place => place.details.name,
      name => not mixes_alphabets(name),
    )
}

// A change only reserves its caller's name, and that of someone whom it gives a sweep. A find comes
// with an event, so it needs no test of its own.
pub fn signers_are_remembered(before: State, after: State, user_id: Str) -> Bool {
  only_own_is_added = after.signers.all_changes(before.signers, (key, old_id, new_id) => {
    (none, some(id)) = (old_id, new_id) else return false
    takes_a_sweep = before.sweeps.count_by(it => it.underway_by, id) == 0
      and after.sweeps.count_by(it => it.underway_by, id) > 0
    key == key_of(before, id) and (id == user_id or takes_a_sweep)
  })

  signs_nothing = after.events.all_changes(before.events, (_, was, _) => was is not none)
    and after.sweeps.all_changes(before.sweeps, (_, was, _) => was is not none)
    and after.thing_events.all_changes(before.thing_events, (_, was, _) => was is not none)
  both_parties_are_added = after.handovers.all_changes(before.handovers, (_, _, row) => {
    handover = row else return true
    after.signers.has(key_of(before, handover.giver.id))
      and after.signers.has(key_of(before, handover.taker.id))
  })

  only_own_is_added
    and both_parties_are_added
    and (signs_nothing or after.signers.has(key_of(before, user_id)))
}

fn key_of(db: State, user_id: Str) -> Text { same_spelling_key(db.names.get(user_id) else "") }
