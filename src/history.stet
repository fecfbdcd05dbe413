// Each item's history, which answers a guest who asks what has been done.
import server/backend { Tx }
import ./hunt { Hunt }
import ./item { Event, Happening, Item }
import ./signature { Signature }
import ./signatures
import ./state { State }
import ./sweep { Sweep }

pub fn add(edit db: State, tx: Tx, number: Int, take item: Item) {
  db.items.insert(number, item)
  record(edit db, tx, number, :reported)
}

// Saves a change to an item, along with who made it and what it was.
pub fn save(edit db: State, tx: Tx, number: Int, take item: Item, take what: Happening) {
  db.items.put(number, item)
  record(edit db, tx, number, what)
}

fn record(edit db: State, tx: Tx, number: Int, take what: Happening) {
  position = db.events.count_under(number)
  signature = signatures.current(db, tx.user_id, what.place_id())
  db.events.insert((number, position), Event { what, user_id: tx.user_id, at: tx.now, signature })
}

// `note` is in the person's own words, and may be blank.
pub data Story { at: Moment, text: Text, note: Text = "" }

// The item's events, and the sweeps that have ended with it on their lists. The newest is first.
pub fn of(db: State, hunt: Hunt) -> List<Story> {
  var stories = db.events.all().under(hunt.number).values().map(event => event_story(db, event))
  for id, sweep in hunt.sweeps {
    if sweep_story(db, hunt, id, sweep) is some(story) { stories.push(story) }
  }

  stories.sorted_by(story => story.at).reversed()
}

fn event_story(db: State, event: Event) -> Story {
  Signature { person, place } = signatures.on_event(db, event)
  deed: Text = match event.what {
    :reported => "took the report"
    :edited(false) => "edited the report"
    :edited(true) => "changed what to look for, so every place needed a new search"
    :found(_) => "found it in {place}"
    :find_undone => "undid the find"
    :find_rejected => "said that it was the wrong item"
    :another_look(none) => "asked for another look everywhere"
    :another_look(some(_)) => "asked for another look in {place}"
    :closed(:returned) => "returned it to its owner"
    :closed(:uncollected) => "closed the report, since nobody collected it"
    :closed(:not_found) => "closed the report as not found"
    :closed(:withdrawn) => "withdrew the report"
    :reopened => "reopened the report"
  }

  note = if event.what is :found(find) { find.spot } else { "" }
  Story { at: event.at, text: "{person} {deed}", note }
}

fn sweep_story(db: State, hunt: Hunt, id: Str, sweep: Sweep) -> Story? {
  end = try sweep.end
  if hunt.item.find()?.sweep_id == id { return none }

  Signature { person, place } = signatures.on_sweep(db, sweep)
  text: Text = if hunt.counts(id, sweep) {
    "{person} searched {place} without finding it"
  } else if sweep.is_finished() {
    "{person} finished a sweep of {place}, which doesn't count for it"
  } else {
    "{person}'s sweep of {place} wasn't finished"
  }

  Story { at: end.at, text, note: end.note }
}
