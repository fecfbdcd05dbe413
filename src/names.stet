// Who may have which name. The staff tell people and places apart by these, so no two people may go
// by the same one, and nor may two places. name_keys.stet says when two are the same.
import calls
import ../share/direction { is_direction_mark }
import ./look_alikes { mixes_alphabets }
import ./name_keys { same_person_key, same_place_key, same_spelling_key }
import ./state { State, UserName }

// Whether nobody else has this name, or has ever done anything under it. Of two who already shared
// it, each can keep their own spelling.
pub fn is_free_for(db: State, user_id: Str, name: Str) -> Bool {
  (key, spelling, own) = (same_person_key(name), same_spelling_key(name), db.names.get(user_id))
  if own is some(it) and same_spelling_key(it) == spelling { return true }

  has_it = own is some(it) and same_person_key(it) == key
  db.names.count_by(it => it.alike, key) == Int(has_it)
    and (db.signers.get(spelling) == user_id
      or db.signers.all_with_key(it => it.alike, key).values().all(id => id == user_id))
}

// Gives someone a name, or refuses the call.
pub fn set(edit db: State, user_id: Str, name: UserName) {
  if same_person_key(name).is_empty() { fail calls.invalid("A name needs a letter or a digit.") }

  // These can make letters show in another order, so they could spell anyone's name.
  if name.chars.any(is_direction_mark) { fail calls.invalid("A name can't be written backward.") }

  why_taken: Text? = if is_free_for(db, user_id, name) {
    none
  } else {
    "Someone else goes by that name, or used to. Add an initial or a surname."
  }

  check_change(db.names.get(user_id), name, why_taken)
  db.names.put(user_id, name)
}

// For a manager whom the server adds as it starts, when nobody is there to choose another name.
pub fn set_for_new_manager(edit db: State, user_id: Str) {
  var name: UserName = "Manager", number = 1
  while not is_free_for(db, user_id, name) {
    number += 1
    name = "Manager {number}"
  }

  set(edit db, user_id, name) catch _ { panic("that name is free, and in plain letters") }
}

// Refuses the call unless this place, which may be new, can have the name.
pub fn check_for_place(db: State, id: Str, name: Str) {
  claim if succeeds {
    db.places.row(id)?.details.name == name or not mixes_alphabets(name)
  }

  alike = db.places.all_with_key(it => it.alike, same_place_key(name)).to_list()
  twin = alike.first_where(((other_id, _)) => other_id != id)
  why_taken = twin.map(((_, other)) => "There's already a place called {other.details.name}.")
  check_change(db.places.get(id)?.details.name, name, why_taken, field: "name")
}

const mixed_word_refusal =
  "A word in a name can't mix Latin letters with Greek or Cyrillic ones, since some look alike."

// Refuses a name that's taken, or has a mixed word. Earlier releases let in both, so neither stops
// a person or a place from keeping the one that it has.
fn check_change(was: Text?, name: Str, why_taken: Text?, field: Str? = none) {
  if was == name { return }
  if why_taken is some(why) { fail calls.invalid(why, field) }
  if mixes_alphabets(name) { fail calls.invalid(mixed_word_refusal, field) }
}
