// A clerk's word that a thing isn't a reported item, which stops it being suggested.
import calls { Seen }
import server/backend { Staff, Tx }
import ./access
import ./decisions { Standing }
import ./history
import ./meaning
import ./state { State }
import ./suggestions
import ./thing { Ruling }
import ./thing_history
import ./things { ThingStanding }

// Rules out each of these things for each of these reports. A page passes just those that it shows,
// so a suggestion that has come since is left alone.
export mutation rule_out(
  _: Staff,
  edit db: State,
  edit tx: Tx,
  seen_reports: Seen<List<Standing>>,
  seen_things: Seen<List<ThingStanding>>,
) {
  // No other pair is ruled out.
  claim if succeeds {
    every pair: (Int, Int) {
      db.rulings.row(pair) == (old db).rulings.row(pair)
        or (seen_reports.value.any(it => it.number == pair.0)
          and seen_things.value.any(it => it.tag == pair.1))
    }
  }

  (numbers, tags) = (seen_reports.value.map(it => it.number), seen_things.value.map(it => it.tag))
  check_choice(numbers)
  check_choice(tags)
  seen_reports.check_unchanged(
    numbers.map(number => decisions.standing(db, access.hunt(db, number)))
  )
  seen_things.check_unchanged(tags.map(tag => things.standing(db, tag)))
  check_are_suggested(db, numbers, tags)

  add(edit db, pairs_of(numbers, tags))
  history.record_each(edit db, tx, numbers, :ruled_out(tags))
  thing_history.record_each(edit db, tx, tags, :ruled_out(numbers))
}

fn pairs_of(numbers: [Int], tags: [Int]) -> List<(Int, Int)> {
  claim every pair: (Int, Int) {
    result.has(pair) == (numbers.has(pair.0) and tags.has(pair.1))
  }

  numbers.flat_map(number => tags.map(tag => (number, tag)))
}

fn add(edit db: State, pairs: [(Int, Int)]) {
  for done, pair in pairs {
    invariant every key: (Int, Int) {
      db.rulings.row(key)
        == if pairs[..done].has(key) { some(Ruling {}) } else { (old db).rulings.row(key) }
    }

    db.rulings.put(pair, Ruling {})
  }
}

fn check_choice(chosen: [Int]) {
  if chosen.is_empty() or Set.of(chosen).size < chosen.size {
    fail calls.invalid("Choose what to rule out, and each only once.")
  }
}

fn check_are_suggested(db: State, numbers: [Int], tags: [Int]) {
  proved require not numbers.is_empty() and not tags.is_empty()

  // The histories' rules need each report to exist, and each thing to be on the shelf.
  claim if succeeds {
    every number in numbers { db.items.row(number) is not none }
  }

  claim if succeeds {
    every tag in tags { db.things.row(tag)?.status == :on_shelf }
  }

  if not suggestions.has_each_pair(db, numbers, tags) {
    fail calls.invalid("Only a suggestion can be ruled out.")
  }

  // Each of them is in at least one suggestion.
  prove every number in numbers { meaning.is_suggested(db, number, tags[0]) }
  prove every tag in tags { meaning.is_suggested(db, numbers[0], tag) }
}

// For a report whose search has started over.
pub fn lift_for_report(edit db: State, number: Int) { _ = db.rulings.remove_range(:under(number)) }

// For a thing that has been edited.
pub fn lift_for_thing(edit db: State, tag: Int) {
  claim every key: (Int, Int) {
    db.rulings.row(key) == if key.1 == tag { none } else { (old db).rulings.row(key) }
  }

  claim db.rulings.count_by(it => it.tag, tag) == 0

  keys = db.rulings.all_with_key(it => it.tag, tag).keys()
  for done, key in keys {
    invariant every other: (Int, Int) {
      db.rulings.row(other)
        == if keys[..done].has(other) { none } else { (old db).rulings.row(other) }
    }

    db.rulings.remove(key)
  }
}
