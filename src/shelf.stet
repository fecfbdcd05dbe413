// What the page is told about the things that have been handed in.
import text_search
import extra/data_table { Query, ServerPage }
import server/backend { User }
import ./access
import ./decisions { Standing }
import ./history { Story }
import ./hunts
import ./meaning
import ./roles
import ./state { State }
import ./suggestions { Signs, Suggestion }
import ./summaries { ItemSummary, PlaceSummary, ThingSummary }
import ./thing_history
import ./things { ThingStanding }

// Every thing that has ever been logged, to search and sort a page at a time. Whatever the order,
// those on the shelf come first.
export query page(_: User, db: State, query: Query) -> ServerPage<ThingSummary> {
  (words, stages) = (query.search_words(), query.filter_values("stage"))
  var found = db.things.all().to_list().map(((tag, thing)) => summaries.thing(db, tag, thing))
  found.retain(it => (stages.is_empty() or stages.has(it.stage.name)) and has_words(it, words))

  order = query.order("-found_at")
  match order.field {
    "name" => found.sort_by(it => text_search.fold(it.name))
    "place" => found.sort_by(it => text_search.fold(it.place))
    "found_at" => found.sort_by(it => it.found_at)
    else => {}  // They're already in order of tag.
  }

  if order.is_descending { found.reverse() }
  found.sort_by(it => it.stage is not :on_shelf)
  query.page_of(found)
}

fn has_words(it: ThingSummary, words: [Text]) -> Bool {
  if words.is_empty() { return true }

  // A tag has to match whole, or H12 would be buried under H120 and H1200.
  text = text_search.fold("{it.tag} {it.name} {it.description} {it.place}")
  words.all(word => word == "h{it.tag}" or text.contains(word))
}

// Where a thing can have been found, in order of name.
export query places(_: User, db: State) -> List<PlaceSummary> { summaries.all_places(db) }

pub data SuggestedReport { item: ItemSummary, standing: Standing, signs: Signs }

// An attendant gets no `suggestions`.
pub data ThingPage {
  thing: ThingSummary,
  standing: ThingStanding,
  history: List<Story>,
  suggestions: List<SuggestedReport>,
}

export query one(user: User, db: State, tag: Int) -> ThingPage {
  claim succeeds == (db.things.row(tag) is not none)
  claim if succeeds {
    every number: Int {
      result.suggestions.any(it => it.item.number == number)
        == (roles.with_rank(user.role) is not :attendant and meaning.is_suggested(db, number, tag))
    }
  }

  claim if succeeds {
    result.history == thing_history.of(db, tag, access.notes(db, user, tag))
  }

  thing = access.thing(db, tag)
  suggested = if access.is_clerk(user) { suggestions.for_thing(db, tag) } else { [] }
  ThingPage {
    thing: summaries.thing(db, tag, thing),
    standing: things.standing(db, tag),
    history: thing_history.of(db, tag, access.notes(db, user, tag)),
    suggestions: suggested.map(it => suggested_report(db, it)),
  }
}

fn suggested_report(db: State, suggestion: Suggestion) -> SuggestedReport {
  hunt = hunts.numbered(db, suggestion.number)
  SuggestedReport {
    item: summaries.item(hunt),
    standing: decisions.standing(db, hunt),
    signs: suggestion.signs,
  }
}
