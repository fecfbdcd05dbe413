// Puts places in order of how much good a sweep of each would do.
import ./hunt { Hunt }

// `numbers` are the items that have an open search in the place, and `urgent` counts the urgent
// ones.
pub data Prospect { place_id: Text, numbers: List<Int>, urgent: Size }

// `open` has the oldest report first. Places that tie in every way stay in the order given.
pub fn rank(place_ids: [Text], open: [Hunt]) -> List<Prospect> {
  claim every i in 1..result.size { result[i - 1].numbers.size >= result[i].numbers.size }
  claim if place_ids.all_distinct(id => id) { result.all_distinct(it => it.place_id) }
  claim every it in result {
    place_ids.has(it.place_id)
      and it.numbers.size == open.count(hunt => hunt.needs(it.place_id))
      and it.numbers.size > 0
  }

  // No search is stranded in a place that the board leaves out.
  claim every id in place_ids {
    if open.any(hunt => hunt.needs(id)) {
      any it in result { it.place_id == id }
    }
  }

  var prospects = place_ids.map(id => prospect(id, open)).filter(it => not it.numbers.is_empty())
  prospects.sort_by(it => (-it.numbers.size, -it.urgent, it.numbers.first() else 0))
  prospects
}

fn prospect(place_id: Str, open: [Hunt]) -> Prospect {
  needy = open.filter(hunt => hunt.needs(place_id))
  Prospect {
    place_id,
    numbers: needy.map(hunt => hunt.number),
    urgent: needy.count(hunt => hunt.item.report.is_urgent),
  }
}
