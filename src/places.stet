// The resort's list of places, which clerks keep.
import calls { Edit }
import server/backend { Staff, Tx }
import ./access
import ./look_alikes { mixed_word_refusal, mixes_alphabets }
import ./name_keys { same_place_key }
import ./place { Place, PlaceDetails }
import ./state { State }

pub data ListedPlace { key id: Text, details: PlaceDetails, is_retired: Bool }

// In order of name.
export query list(_: Staff, db: State) -> List<ListedPlace> {
  db.places
    .all_by(it => it.name)
    .to_list()
    .map(((id, place)) => ListedPlace { id, details: place.details, is_retired: place.is_retired })
}

export mutation add(_: Staff, edit db: State, edit tx: Tx, details: PlaceDetails) -> Text {
  id = tx.new_id()
  check_name(db, id, details.name)
  db.places.insert(id, Place { details })
  id
}

export mutation update(
  _: Staff,
  edit db: State,
  id: Text,
  change: Edit<PlaceDetails>,
) -> PlaceDetails {
  var place = access.place(db, id)
  place.details = change.over(place.details)
  check_name(db, id, place.details.name)
  db.places.put(id, place)
  place.details
}

export mutation set_retired(_: Staff, edit db: State, id: Text, is_retired: Bool) {
  db.places.put(id, Place { ..access.place(db, id), is_retired })
}

fn check_name(db: State, id: Str, name: Str) {
  claim if succeeds {
    db.places.row(id)?.details.name == name or not mixes_alphabets(name)
  }

  // A place from an earlier release can still be edited, even if its name would be refused today.
  if db.places.get(id)?.details.name == name { return }

  for (other_id, other) in db.places.all_with_key(it => it.alike, same_place_key(name)).to_list() {
    if other_id != id {
      fail calls.invalid("There's already a place called {other.details.name}.", field: "name")
    }
  }

  if mixes_alphabets(name) { fail calls.invalid(mixed_word_refusal, field: "name") }
}
