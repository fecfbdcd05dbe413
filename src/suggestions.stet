// Works out which things on the shelf may be which reported items. No suggestion is saved, so none
// can outlast the rows that it follows from.
import ../share/kinds { ItemKind }
import ./item { Report }
import ./meaning
import ./state { State }
import ./words

const longest_after_giving_up = 720h  // 30 days
const longest_before_last_seen = 24h

// What's compared of a report, and of a thing. The desk holds all of both at once, so keep them
// small.
data Reported {
  number: Int,
  kind: ItemKind,
  words: List<Text>,
  place_ids: List<Text>,
  last_seen: Moment,
}

data Shelved { tag: Int, kind: ItemKind, words: List<Text>, place_id: Text, found_at: Moment }

// A report that can have suggestions. Its item is missing, unless it was given up as not found.
data Lost { report: Reported, given_up_at: Moment? }

// Whether one of those says what the saved rows do.
spec fn is_true_to_report(db: State, it: Reported) -> Bool {
  opaque

  db.items.row(it.number) is some(item)
    and it.kind == item.report.kind
    and it.words == words.of(item.report.name)
    and it.place_ids == item.report.place_ids
    and it.last_seen == item.report.last_seen
}

spec fn is_really_lost(db: State, it: Lost) -> Bool {
  opaque

  is_true_to_report(db, it.report)
    and db.items.row(it.report.number) is some(item)
    and match it.given_up_at {
      none => item.status is :missing
      some(at) => item.status is :not_found and every found_at: Moment {
        meaning.was_given_up_lately(db, it.report.number, found_at)
          == (found_at <= at + longest_after_giving_up)
      }
    }
}

spec fn is_true_to_thing(db: State, it: Shelved) -> Bool {
  opaque

  db.things.row(it.tag) is some(thing)
    and thing.status is :on_shelf
    and it.kind == thing.details.kind
    and it.words == words.of(thing.details.name)
    and it.place_id == thing.details.place_id
    and it.found_at == thing.details.found_at
}

// It's none unless the item is missing, or was closed as not found.
fn lost(db: State, number: Int) -> Lost? {
  claim if result is some(it) {
    it.report.number == number and is_really_lost(db, it)
  } else {
    every tag: Int { not meaning.is_suggested(db, number, tag) }
  }

  item = try db.items.get(number)
  if item.status is not :missing | :not_found { return none }
  given_up_at: Moment? = if item.is_missing() { none } else { try last_given_up(db, number) }
  Lost { report: reported(number, item.report), given_up_at }
}

fn reported(number: Int, report: Report) -> Reported {
  Report { name, kind, place_ids, last_seen, .. } = report
  Reported { number, kind, words: words.of(name), place_ids, last_seen }
}

fn last_given_up(db: State, number: Int) -> Moment? {
  claim every found_at: Moment {
    meaning.was_given_up_lately(db, number, found_at)
      == (result is some(at) and found_at <= at + longest_after_giving_up)
  }

  db.events.all_with_key(it => it.gave_up, number).values().map(event => event.at).max()
}

// It's none unless the thing is on the shelf.
fn shelved(db: State, tag: Int) -> Shelved? {
  claim if result is some(it) {
    it.tag == tag and is_true_to_thing(db, it)
  } else {
    every number: Int {
      not meaning.is_suggested(db, number, tag) and not meaning.is_hidden_by_find(db, number, tag)
    }
  }

  thing = try db.things.get(tag)
  if not thing.is_on_shelf() { return none }
  details = thing.details
  Shelved {
    tag,
    kind: details.kind,
    words: words.of(details.name),
    place_id: details.place_id,
    found_at: details.found_at,
  }
}

fn all_lost(db: State) -> List<Lost> {
  claim every it in result { is_really_lost(db, it) }
  claim result.all_distinct(it => it.report.number)
  claim every number: Int, tag: Int {
    if meaning.is_suggested(db, number, tag) {
      any it in result { it.report.number == number }
    }
  }

  numbers = db.items.all_with_key(it => it.unfound, true).keys()
  found = numbers.filter_map(number => lost(db, number))

  // They stay in order of number, so none is there twice.
  prove found.strictly_sorted((a, b) => a.report.number < b.report.number)
  found
}

fn all_shelved(db: State) -> List<Shelved> {
  claim every it in result { is_true_to_thing(db, it) }
  claim every number: Int, tag: Int {
    if meaning.is_suggested(db, number, tag) {
      any it in result { it.tag == tag }
    }
  }

  db.things.all_with_key(it => it.on_shelf, true).keys().filter_map(tag => shelved(db, tag))
}

// The three signs that a thing may be an item.
pub data Signs { is_same_kind: Bool, shares_a_word: Bool, is_likely_place: Bool }

fn Signs.count(self) -> Int {
  Int(@is_same_kind) + Int(@shares_a_word) + Int(@is_likely_place)
}

fn signs(report: Reported, thing: Shelved) -> Signs {
  Signs {
    is_same_kind: report.kind == thing.kind,
    shares_a_word: report.words.any(word => thing.words.has(word)),
    is_likely_place: report.place_ids.has(thing.place_id),
  }
}

// Whether the thing may be the item, whatever has become of the report.
fn may_be(db: State, report: Reported, thing: Shelved) -> Bool {
  thing.found_at >= report.last_seen - longest_before_last_seen
    and signs(report, thing).count() >= 2
    and not db.rulings.has((report.number, thing.tag))
}

fn is_suggested(db: State, item: Lost, thing: Shelved) -> Bool {
  claim if is_really_lost(db, item) and is_true_to_thing(db, thing) {
    result == meaning.is_suggested(db, item.report.number, thing.tag)
  }

  (item.given_up_at is not some(at) or thing.found_at <= at + longest_after_giving_up)
    and may_be(db, item.report, thing)
}

pub data Suggestion { number: Int, tag: Int, signs: Signs }

fn suggestion(item: Lost, thing: Shelved) -> Suggestion {
  Suggestion { number: item.report.number, tag: thing.tag, signs: signs(item.report, thing) }
}

// Whether each of these things is suggested for each of these reports.
pub fn has_each_pair(db: State, numbers: [Int], tags: [Int]) -> Bool {
  claim if result {
    every number in numbers {
      every tag in tags { meaning.is_suggested(db, number, tag) }
    }
  }

  things = tags.map(tag => shelved(db, tag))
  numbers.all(number => {
    item = lost(db, number) else return false
    things.all(it => it is some(thing) and is_suggested(db, item, thing))
  })
}

// Those with all three signs come first, and then the latest found.
pub fn for_report(db: State, number: Int) -> List<Suggestion> {
  claim every tag: Int {
    result.any(it => it.tag == tag) == meaning.is_suggested(db, number, tag)
  }

  item = lost(db, number) else return []
  all_shelved(db)
    .filter(thing => is_suggested(db, item, thing))
    .sorted_by(thing => (-signs(item.report, thing).count(), -thing.found_at.ms()))
    .map(thing => suggestion(item, thing))
}

// Those with all three signs come first, and then the oldest.
pub fn for_thing(db: State, tag: Int) -> List<Suggestion> {
  claim every number: Int {
    result.any(it => it.number == number) == meaning.is_suggested(db, number, tag)
  }

  thing = shelved(db, tag) else return []
  all_lost(db)
    .filter(item => is_suggested(db, item, thing))
    .sorted_by(item => -signs(item.report, thing).count())
    .map(item => suggestion(item, thing))
}

// The numbers of the reports that this thing would be suggested for if their finds were turned
// down, oldest first.
pub fn hidden_by_finds(db: State, tag: Int) -> List<Int> {
  claim every number: Int {
    result.has(number) == meaning.is_hidden_by_find(db, number, tag)
  }

  thing = shelved(db, tag) else return []
  numbers = db.items.all_with_key(it => it.awaiting_owner, true).keys()
  numbers.filter(number => is_hidden_by_find(db, number, thing))
}

fn is_hidden_by_find(db: State, number: Int, thing: Shelved) -> Bool {
  claim if meaning.awaits_owner(db, number) and is_true_to_thing(db, thing) {
    result == meaning.is_hidden_by_find(db, number, thing.tag)
  }

  db.items.get(number) is some(item) and may_be(db, reported(number, item.report), thing)
}

// The numbers of the reports that have any suggestion, oldest first.
pub fn reports_with_any(db: State) -> List<Int> {
  claim every number: Int { result.has(number) == meaning.has_suggestion(db, number) }
  claim result.all_distinct(number => number)

  things = all_shelved(db)
  if things.is_empty() { return [] }
  all_lost(db)
    .filter(item => things.any(thing => is_suggested(db, item, thing)))
    .map(item => item.report.number)
}
