// Logging what's handed in, which anyone may do, and keeping the shelf, which is the clerk's job.
import calls { Edit, Seen }
import server/backend { Staff, Tx }
import ../share/kinds { ItemKind }
import ./access
import ./decisions { Standing }
import ./history
import ./place { Note }
import ./revision { TimeMove }
import ./rulings
import ./state { State }
import ./suggestions
import ./thing { Amendment, Details, PlaceMove, Removal, Ruling, Thing, ThingName }
import ./thing_history

// `found_at` is none for something that has just been found, since a phone's clock may be wrong.
pub data NewThing {
  name: ThingName,
  kind: ItemKind = :other,
  description: Note = "",
  place_id: Text,
  found_at: Moment? = none,
}

// Returns the thing's tag.
export mutation log(edit db: State, edit tx: Tx, new: NewThing) -> Int {
  add(edit db, tx, new, none)
}

// For a find that a clerk has turned down. It's ruled out for that report from the start.
export mutation log_wrong_find(
  _: Staff,
  edit db: State,
  edit tx: Tx,
  seen: Seen<Standing>,
  new: NewThing,
) -> Int {
  number = decisions.as_seen(db, seen).number
  tag = add(edit db, tx, new, number)
  db.rulings.put((number, tag), Ruling {})
  history.record_each(edit db, tx, [number], :ruled_out([tag]))
  tag
}

fn add(edit db: State, tx: Tx, new: NewThing, ruled_out_for: Int?) -> Int {
  NewThing { name, kind, description, place_id, found_at } = new
  details = Details { name, kind, description, place_id, found_at: found_at else tx.now }
  check_details(db, details, tx.now)
  tag = db.things.size() + 1
  if db.things.has(tag) { panic("things are never deleted") }
  thing_history.save(edit db, tx, tag, Thing { details }, :logged(place_id, ruled_out_for))
  tag
}

export query details(_: Staff, db: State, tag: Int) -> Details { access.thing(db, tag).details }

export mutation update(
  _: Staff,
  edit db: State,
  edit tx: Tx,
  tag: Int,
  change: Edit<Details>,
) -> Details {
  thing = access.thing(db, tag)
  check_on_shelf(thing)
  edited = change.over(thing.details)
  if edited == thing.details { return edited }
  check_details(db, edited, tx.now)

  amendment = amendment_of(db, thing.details, edited)
  thing_history.save(edit db, tx, tag, Thing { details: edited }, :edited(amendment))
  rulings.lift_for_thing(edit db, tag)
  edited
}

fn amendment_of(db: State, was: Details, edited: Details) -> Amendment {
  place = PlaceMove {
    from: access.place(db, was.place_id).details.name,
    to: access.place(db, edited.place_id).details.name,
  }

  time = TimeMove { from: was.found_at, to: edited.found_at }
  Amendment {
    is_reworded: not edited.looks_like(was),
    place: if was.place_id != edited.place_id { place } else { none },
    found_at: if time.from != time.to { time } else { none },
  }
}

// A thing as the clerk saw it. A decision is refused if anything has happened to it since.
pub data ThingStanding { key tag: Int, events: Int }

pub fn standing(db: State, tag: Int) -> ThingStanding {
  ThingStanding { tag, events: db.thing_events.count_under(tag) }
}

pub fn as_seen(db: State, seen: Seen<ThingStanding>) -> Thing {
  thing = access.thing(db, seen.value.tag)
  seen.check_unchanged(standing(db, seen.value.tag))
  thing
}

// Only clerks will see the note.
export mutation take_off(
  _: Staff,
  edit db: State,
  edit tx: Tx,
  seen: Seen<ThingStanding>,
  removal: Removal,
  note: Note,
) {
  (tag, thing) = (seen.value.tag, as_seen(db, seen))
  check_on_shelf(thing)
  if removal is :disposed_of { check_is_unwanted(db, tag) }

  db.notes.insert((tag, db.thing_events.count_under(tag)), access.note_for_clerks(note))
  thing_history.save(
    edit db,
    tx,
    tag,
    Thing { ..thing, status: :taken_off(removal) },
    :taken_off(removal),
  )
}

fn check_is_unwanted(db: State, tag: Int) {
  numbers = suggestions.hidden_by_finds(db, tag)
  if not numbers.is_empty() {
    reports = numbers.map(number => "#{number}").join(" or ")
    fail calls.invalid(
      "It may belong to {reports}, if what's waiting at the desk is the wrong item. Keep it until that's settled."
    )
  }

  if not suggestions.for_thing(db, tag).is_empty() {
    fail calls.invalid("It may have been reported missing. Match it or rule that out first.")
  }
}

export mutation put_back(_: Staff, edit db: State, edit tx: Tx, seen: Seen<ThingStanding>) {
  thing = as_seen(db, seen)
  if thing.status is not :taken_off(_) { fail calls.invalid("That thing hasn't been taken off.") }
  thing_history.save(edit db, tx, seen.value.tag, Thing { ..thing, status: :on_shelf }, :put_back)
}

pub fn check_on_shelf(thing: Thing) {
  if not thing.is_on_shelf() { fail calls.invalid("That thing is no longer on the shelf.") }
}

fn check_details(db: State, details: Details, now: Moment) {
  _ = access.place(db, details.place_id)
  if details.found_at > now {
    fail calls.invalid("That time hasn't come yet.", field: "found_at")
  }
}
