// Each thing's history, which says where it came from and where it went.
import server/backend { Tx }
import ./history { Story }
import ./signature { Signature }
import ./signatures
import ./state { State }
import ./thing { Deed, Thing, ThingEvent }

// Saves a new or changed thing, along with who did it and what they did.
pub fn save(edit db: State, tx: Tx, tag: Int, take thing: Thing, take what: Deed) {
  db.things.put(tag, thing)
  position = db.thing_events.count_under(tag)
  signature = signatures.sign(edit db, tx.user_id, what.place_id())
  event = ThingEvent { what, user_id: tx.user_id, at: tx.now, signature }
  db.thing_events.insert((tag, position), event)
}

// The newest is first.
pub fn of(db: State, tag: Int) -> List<Story> {
  // Nothing that was done is left out.
  claim every position: Int {
    if db.thing_events.row((tag, position)) is some(event) { result.has(story(event)) }
  }

  db.thing_events.all().under(tag).values().map(event => story(event)).reversed()
}

// A line depends on its event alone, which the rules keep from changing.
fn story(event: ThingEvent) -> Story {
  claim result.text.starts_with(event.signature.person)

  Signature { person, place } = event.signature
  deed: Text = match event.what {
    :logged(_) => "logged it as found in {place}"
  }

  Story { at: event.at, text: "{person} {deed}" }
}
