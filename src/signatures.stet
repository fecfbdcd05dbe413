// Signs each event, find and sweep as it's saved, and reads those names back.
import ./item { Event, Find }
import ./name_keys { same_spelling_key }
import ./signature { Signature }
import ./state { State }
import ./sweep { Sweep }

// Returns the signature for a new row. The name is then this person's for good, even if they take
// another.
pub fn sign(edit db: State, user_id: Str, place_id: Text?) -> Signature {
  signature = current(db, user_id, place_id)
  reserve(edit db, signature, user_id)
  signature
}

// A name that's in the record stays with whoever first signed with it.
pub fn reserve(edit db: State, signature: Signature, user_id: Str) {
  key = same_spelling_key(signature.person)
  if not db.signers.has(key) { db.signers.put(key, user_id) }
}

// The names as they are now.
pub fn current(db: State, user_id: Str, place_id: Text?) -> Signature {
  claim result.person == (db.names.row(user_id) else "")
  claim if place_id is some(id) and db.places.row(id) is some(place) {
    result.place == place.details.name
  }

  place = if place_id is some(id) { db.places.get(id) } else { none }
  Signature { person: db.names.get(user_id) else "", place: place?.details.name else "" }
}

pub fn on_event(db: State, event: Event) -> Signature {
  to_show(db, event.signature, event.user_id, event.what.place_id())
}

pub fn on_find(db: State, find: Find) -> Signature {
  to_show(db, find.signature, find.finder_id, find.place_id)
}

pub fn on_sweep(db: State, sweep: Sweep) -> Signature {
  to_show(db, sweep.signature, sweep.searcher_id, sweep.place_id)
}

// A row from the first release only has its ids to go by, until repair.stet has signed it.
fn to_show(db: State, saved: Signature?, user_id: Str, place_id: Text?) -> Signature {
  saved else current(db, user_id, place_id)
}
