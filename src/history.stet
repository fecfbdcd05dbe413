// Each item's history, which answers a guest who asks what has been done.
import server/backend { Tx }
import ./hunt { Hunt }
import ./item { Event, Happening, Item }
import ./revision { Revision, TimeMove }
import ./signature { Signature }
import ./signatures
import ./state { State }
import ./sweep { End, Handover, Sweep }

pub fn add(edit db: State, tx: Tx, number: Int, take item: Item) {
  db.items.insert(number, item)
  record(edit db, tx, number, :reported)
}

// Saves a change to an item, along with who made it and what it was.
pub fn save(edit db: State, tx: Tx, number: Int, take item: Item, take what: Happening) {
  db.items.put(number, item)
  record(edit db, tx, number, what)
}

fn record(edit db: State, tx: Tx, number: Int, take what: Happening) {
  position = db.events.count_under(number)
  signature = signatures.sign(edit db, tx.user_id, what.place_id())
  db.events.insert((number, position), Event { what, user_id: tx.user_id, at: tx.now, signature })
}

// Adds the same line to each of these items' histories, for a decision that doesn't change them.
pub fn record_each(edit db: State, tx: Tx, numbers: [Int], take what: Happening) {
  signature = signatures.sign(edit db, tx.user_id, what.place_id())
  event = Event { what, user_id: tx.user_id, at: tx.now, signature }
  keys = numbers.map(number => (number, db.events.count_under(number)))
  for done, key in keys {
    invariant every other: (Int, Int) {
      if keys[..done].has(other) {
        db.events.row(other) == event and (old db).events.row(other) is none
      } else {
        identical(db.events.row(other), (old db).events.row(other))
      }
    }

    db.events.insert(key, event)
  }
}

// What a finished sweep means for the item today. Another look or a wrong find can change that.
pub type Verdict = not_there | not_counted

// Only `verdict` ever changes. `note` is in the person's own words, and may be blank. The page
// ends the text with the times in `moved`, since only it knows the reader's time zone.
pub data Story {
  at: Moment,
  text: Text,
  moved: TimeMove? = none,
  note: Text = "",
  verdict: Verdict? = none,
}

// The item's events, and each handover and end of the sweeps that had it on their lists. The newest
// is first.
pub fn of(db: State, hunt: Hunt) -> List<Story> {
  // Nothing that was done is left out.
  claim every position: Int {
    if db.events.row((hunt.number, position)) is some(event) { result.has(event_story(db, event)) }
  }

  claim every id: Text {
    if db.sweeps.row(id) is some(sweep) and sweep.list.has(hunt.number) and sweep.end is some(end) {
      result.has(sweep_story(db, hunt, id, sweep, end))
    }
  }

  claim every id: Text, position: Int {
    if db.sweeps.row(id) is some(sweep)
        and sweep.list.has(hunt.number)
        and db.handovers.row((id, position)) is some(handover) {
      result.has(handover_story(handover))
    }
  }

  ids = db.sweeps.all_with_key(it => it.listed, hunt.number).keys()
  stories = event_stories(db, hunt.number) + handover_stories(db, ids) + end_stories(db, hunt, ids)
  newest_first(stories)
}

fn newest_first(stories: [Story]) -> List<Story> {
  claim every story in stories { result.has(story) }

  stories.sorted_by(story => story.at).reversed()
}

fn event_stories(db: State, number: Int) -> List<Story> {
  claim every position: Int {
    if db.events.row((number, position)) is some(event) { result.has(event_story(db, event)) }
  }

  db.events.all().under(number).values().map(event => event_story(db, event))
}

fn handover_stories(db: State, sweep_ids: [Text]) -> List<Story> {
  claim every id in sweep_ids { has_handovers(result, db, id) }

  var stories = List<Story>()
  for done, id in sweep_ids {
    invariant every i in 0..done { has_handovers(stories, db, sweep_ids[i]) }

    stories += db.handovers.all().under(id).values().map(handover_story)
  }

  stories
}

spec fn has_handovers(stories: [Story], db: State, sweep_id: Str) -> Bool {
  every position: Int {
    if db.handovers.row((sweep_id, position)) is some(it) { stories.has(handover_story(it)) }
  }
}

fn end_stories(db: State, hunt: Hunt, sweep_ids: [Text]) -> List<Story> {
  claim every id in sweep_ids {
    if db.sweeps.row(id) is some(sweep) and sweep.end is some(end) {
      result.has(sweep_story(db, hunt, id, sweep, end))
    }
  }

  sweep_ids.filter_map(id => {
    sweep = try db.sweeps.get(id)
    some(sweep_story(db, hunt, id, sweep, try sweep.end))
  })
}

// A signed event's line depends on that event alone, which the rules keep from changing.
pub proof fn an_events_line_is_fixed(event: Event, db: State, later_db: State) {
  require event.signature is not none

  claim event_story(db, event) == event_story(later_db, event)
}

// The same goes for a sweep that has ended, whatever happens to the item.
pub proof fn a_sweeps_line_is_fixed(
  id: Str,
  sweep: Sweep,
  end: End,
  db: State,
  hunt: Hunt,
  later_db: State,
  later_hunt: Hunt,
) {
  require sweep.signature is not none

  spec later = sweep_story(later_db, later_hunt, id, sweep, end)
  claim later == Story { ..sweep_story(db, hunt, id, sweep, end), verdict: later.verdict }
}

fn event_story(db: State, event: Event) -> Story {
  claim if event.signature is some(signed) { result.text.starts_with(signed.person) }
  claim if event.what is :revised(revision) { result.moved == revision.last_seen }

  Signature { person, place } = signatures.on_event(db, event)
  deed: Text = match event.what {
    :reported => "took the report"
    :edited(false) => revision_deeds(Revision {})
    :edited(true) => revision_deeds(Revision { wording: :changed })
    :revised(revision) => revision_deeds(revision)
    :found(_) => "found it in {place}"
    :find_undone => "undid the find"
    :find_undone_late(_) => "undid the find too late for that sweep to count"
    :find_rejected => "said that it was the wrong item"
    :another_look(none) => "asked for another look everywhere"
    :another_look(some(_)) => "asked for another look in {place}"
    :closed(:returned) => "returned it to its owner"
    :closed(:uncollected) => "closed the report, since nobody collected it"
    :closed(:not_found) => "closed the report as not found"
    :closed(:withdrawn) => "withdrew the report"
    :reopened => "reopened the report"
    :ruled_out(tags) => "ruled out {tags.map(tag => "H{tag}").join(", ")}"
    :matched(tag, false) => "matched it to H{tag}"
    :matched(tag, true) => "reopened the report and matched it to H{tag}"
    :match_rejected(tag) => "said that H{tag} was the wrong item, and ruled it out"
  }

  note = if event.what is :found(find) { find.spot } else { "" }
  moved = if event.what is :revised(revision) { revision.last_seen } else { none }
  Story { at: event.at, text: "{person} {deed}", moved, note }
}

fn revision_deeds(revision: Revision) -> Text {
  var deeds = revision.added.map(place => "added {place.name}")
  for place in revision.dropped {
    deeds.push(
      if place.was_tried {
        "dropped {place.name}, which had been tried"
      } else {
        "dropped {place.name} untried"
      }
    )
  }

  match revision.wording {
    :same => {}
    :corrected => deeds.push(
      "made a small correction to the name or description, so the sweeps so far were kept"
    )
    :changed => deeds.push("changed what to look for, so every place needed a new search")
  }

  // This comes last, since its times follow it.
  if revision.last_seen is not none { deeds.push("moved “last seen”") }
  if deeds.is_empty() { "edited the report" } else { deeds.join("; ") }
}

// This depends on the saved handover alone, which the rules keep from changing.
fn handover_story(handover: Handover) -> Story {
  claim result.text.starts_with(handover.giver.signature.person)
  claim result.text.ends_with(handover.taker.signature.person)
  claim result.note == handover.note

  Signature { person, place } = handover.giver.signature
  text = "{person} handed a sweep of {place} to {handover.taker.signature.person}"
  Story { at: handover.at, text, note: handover.note }
}

fn sweep_story(db: State, hunt: Hunt, id: Str, sweep: Sweep, end: End) -> Story {
  claim if sweep.signature is some(signed) { result.text.starts_with(signed.person) }
  claim if result.verdict == :not_there { hunt.counts(id) }

  Signature { person, place } = signatures.on_sweep(db, sweep)
  text: Text = if sweep.is_finished() {
    "{person} finished a sweep of {place}"
  } else {
    "{person}'s sweep of {place} wasn't finished"
  }

  Story { at: end.at, text, note: end.note, verdict: verdict(hunt, id, sweep) }
}

fn verdict(hunt: Hunt, id: Str, sweep: Sweep) -> Verdict? {
  if not sweep.is_finished() or hunt.item.find()?.sweep_id == id { return none }
  if hunt.counts(id) { :not_there } else { :not_counted }
}
