// Logging what's handed in, which anyone may do.
import calls
import server/backend { Tx }
import ../share/kinds { ItemKind }
import ./access
import ./place { Note }
import ./state { State }
import ./thing { Details, Thing, ThingName }
import ./thing_history

// `found_at` is none for something that has just been found, since a phone's clock may be wrong.
pub data NewThing {
  name: ThingName,
  kind: ItemKind = :other,
  description: Note = "",
  place_id: Text,
  found_at: Moment? = none,
}

// Returns the thing's tag.
export mutation log(edit db: State, edit tx: Tx, new: NewThing) -> Int {
  NewThing { name, kind, description, place_id, found_at } = new
  details = Details { name, kind, description, place_id, found_at: found_at else tx.now }
  check_details(db, details, tx.now)
  tag = db.things.size() + 1
  if db.things.has(tag) { panic("things are never deleted") }
  thing_history.save(edit db, tx, tag, Thing { details }, :logged(place_id))
  tag
}

fn check_details(db: State, details: Details, now: Moment) {
  _ = access.place(db, details.place_id)
  if details.found_at > now {
    fail calls.invalid("That time hasn't come yet.", field: "found_at")
  }
}
