// Every item that has ever been reported, to search and sort a page at a time.
import fields
import text_search
import extra/data_table { Query, ServerPage }
import server/backend { User }
import ./access
import ./hunts
import ./item { Item }
import ./state { State }
import ./summaries { ItemSummary }

// `tried` counts the likely places that have been searched. An attendant gets a blank `owner` and
// `room`, so they can't search or sort by those either.
pub data Listing { item: ItemSummary, tried: Int, likely: Int, owner: Text, room: Text }

pub Listing is fields.Fields

export query page(user: User, db: State, query: Query) -> ServerPage<Listing> {
  (words, stages) = (query.search_words(), query.filter_values("stage"))
  var found = db.items.all().to_list().map(((number, item)) => listing(db, user, number, item))
  found.retain(it => (stages.is_empty() or stages.has(it.item.stage.name)) and has_words(it, words))

  order = query.order("-number")
  match order.field {
    "name" => found.sort_by(it => text_search.fold(it.item.name))
    "owner" => found.sort_by(it => text_search.fold(it.owner))
    "stage" => found.sort_by(it => Int(it.item.stage))
    "last_seen" => found.sort_by(it => it.item.last_seen)
    else => {}  // They're already in order of number.
  }

  if order.is_descending { found.reverse() }
  query.page_of(found)
}

fn listing(db: State, user: User, number: Int, take item: Item) -> Listing {
  hunt = hunts.of(db, number, item)
  place_ids = hunt.item.report.place_ids
  owner = access.owner(db, user, number)
  Listing {
    item: summaries.item(hunt),
    tried: place_ids.count(id => hunt.has_tried(id) or hunt.item.find()?.place_id == id),
    likely: place_ids.size,
    owner: owner?.name else "",
    room: owner?.room else "",
  }
}

fn has_words(it: Listing, words: [Text]) -> Bool {
  if words.is_empty() { return true }

  item = it.item
  text = text_search.fold("{item.number} {item.name} {item.description} {it.owner} {it.room}")

  // A tag has to match whole, or #12 would be buried under #120 and #1200.
  words.all(word => word == "#{item.number}" or text.contains(word))
}
