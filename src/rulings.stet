// A clerk's word that a thing isn't a reported item, which stops it being suggested.
import calls { Seen }
import server/backend { Staff, Tx }
import ./access
import ./decisions { Standing }
import ./history
import ./state { State }
import ./suggestions
import ./thing { Ruling }
import ./thing_history
import ./things { ThingStanding }

// Rules out each of these things for each of these reports. A page passes just those that it shows,
// so a suggestion that has come since is left alone.
export mutation rule_out(
  _: Staff,
  edit db: State,
  edit tx: Tx,
  seen_reports: Seen<List<Standing>>,
  seen_things: Seen<List<ThingStanding>>,
) {
  (numbers, tags) = (seen_reports.value.map(it => it.number), seen_things.value.map(it => it.tag))
  check_choice(numbers)
  check_choice(tags)
  seen_reports.check_unchanged(
    numbers.map(number => decisions.standing(db, access.hunt(db, number)))
  )
  seen_things.check_unchanged(tags.map(tag => things.standing(db, tag)))
  if not suggestions.has_each_pair(db, numbers, tags) {
    fail calls.invalid("Only a suggestion can be ruled out.")
  }

  for number in numbers {
    for tag in tags { db.rulings.put((number, tag), Ruling {}) }
  }

  for number in numbers { history.record(edit db, tx, number, :ruled_out(tags)) }
  for tag in tags { thing_history.record(edit db, tx, tag, :ruled_out(numbers)) }
}

fn check_choice(chosen: [Int]) {
  if chosen.is_empty() or Set.of(chosen).size < chosen.size {
    fail calls.invalid("Choose what to rule out, and each only once.")
  }
}

// For a report whose search has started over.
pub fn lift_for_report(edit db: State, number: Int) { _ = db.rulings.remove_range(:under(number)) }

// For a thing that has been edited.
pub fn lift_for_thing(edit db: State, tag: Int) {
  for key in db.rulings.all_with_key(it => it.tag, tag).keys() { db.rulings.remove(key) }
}
