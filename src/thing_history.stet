// Each thing's history, which says where it came from and where it went.
import server/backend { Tx }
import ./history { Story }
import ./signature { Signature }
import ./signatures
import ./state { State }
import ./thing { Amendment, Deed, Thing, ThingEvent }

// Saves a new or changed thing, along with who did it and what they did.
pub fn save(edit db: State, tx: Tx, tag: Int, take thing: Thing, take what: Deed) {
  db.things.put(tag, thing)
  position = db.thing_events.count_under(tag)
  signature = signatures.sign(edit db, tx.user_id, what.place_id())
  event = ThingEvent { what, user_id: tx.user_id, at: tx.now, signature }
  db.thing_events.insert((tag, position), event)
}

// Adds the same line to each of these things' histories, for a decision that doesn't change them.
pub fn record_each(edit db: State, tx: Tx, tags: [Int], take what: Deed) {
  signature = signatures.sign(edit db, tx.user_id, what.place_id())
  event = ThingEvent { what, user_id: tx.user_id, at: tx.now, signature }
  keys = tags.map(tag => (tag, db.thing_events.count_under(tag)))
  for done, key in keys {
    invariant every other: (Int, Int) {
      if keys[..done].has(other) {
        db.thing_events.row(other) == event and (old db).thing_events.row(other) is none
      } else {
        identical(db.thing_events.row(other), (old db).thing_events.row(other))
      }
    }

    db.thing_events.insert(key, event)
  }
}

// The newest is first. `notes` are those that the reader may see, by the positions of their lines.
pub fn of(db: State, tag: Int, notes: Map<Int, Text>) -> List<Story> {
  // Nothing that was done is left out.
  claim every position: Int {
    if db.thing_events.row((tag, position)) is some(event) {
      result.has(story(event, notes.get(position) else ""))
    }
  }

  events = db.thing_events.all().under(tag).to_list()
  events.map(((key, event)) => story(event, notes.get(key.1) else "")).reversed()
}

// A line depends on its event and its note alone, which the rules keep from changing.
fn story(event: ThingEvent, note: Str) -> Story {
  claim result.text.starts_with(event.signature.person)

  Signature { person, place } = event.signature
  deed: Text = match event.what {
    :logged(_, none) => "logged it as found in {place}"
    :logged(_, some(number)) => "logged it as found in {place}, and ruled it out for #{number}"
    :edited(amendment) => amendment_deeds(amendment)
    :taken_off(:given_back) => "gave it back to its owner"
    :taken_off(:disposed_of) => "disposed of it"
    :taken_off(:mistake) => "said that it was logged by mistake"
    :put_back => "put it back on the shelf"
    :ruled_out(numbers) => "ruled it out for {numbers.map(number => "#{number}").join(", ")}"
    :with_report(number, :matched) => "matched it to #{number}"
    :with_report(number, :wrong_item) =>
      "put it back on the shelf as the wrong item, and ruled it out for #{number}"
    :with_report(number, :returned) => "returned it to the owner of #{number}"
    :with_report(number, :uncollected) => "closed it with #{number}, since nobody collected it"
    :with_report(number, :reopened) => "reopened it with #{number}"
  }

  moved = if event.what is :edited(amendment) { amendment.found_at } else { none }
  Story { at: event.at, text: "{person} {deed}", moved, note }
}

fn amendment_deeds(amendment: Amendment) -> Text {
  var deeds = List<Text>()
  if amendment.is_reworded { deeds.push("changed its name, kind or description") }
  if amendment.place is some(moved) {
    deeds.push("changed where it was found from {moved.from} to {moved.to}")
  }

  // This comes last, since its times follow it.
  if amendment.found_at is not none { deeds.push("changed when it was found") }
  deeds.join("; ")
}
