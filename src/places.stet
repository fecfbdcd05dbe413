// The resort's list of places, which clerks keep.
import calls { Edit }
import server/backend { Staff, Tx }
import ./access
import ./names
import ./place { Place, PlaceDetails }
import ./state { State }

pub data ListedPlace { key id: Text, details: PlaceDetails, is_retired: Bool }

// In order of name.
export query list(_: Staff, db: State) -> List<ListedPlace> {
  db.places
    .all_by(it => it.name)
    .to_list()
    .map(((id, place)) => ListedPlace { id, details: place.details, is_retired: place.is_retired })
}

export mutation add(_: Staff, edit db: State, edit tx: Tx, details: PlaceDetails) -> Text {
  id = tx.new_id()
  names.check_for_place(db, id, details.name)
  db.places.insert(id, Place { details })
  id
}

export mutation update(
  _: Staff,
  edit db: State,
  id: Text,
  change: Edit<PlaceDetails>,
) -> PlaceDetails {
  var place = access.place(db, id)
  place.details = change.over(place.details)
  names.check_for_place(db, id, place.details.name)
  db.places.put(id, place)
  place.details
}

export mutation set_retired(_: Staff, edit db: State, id: Text, is_retired: Bool) {
  db.places.put(id, Place { ..access.place(db, id), is_retired })
}
