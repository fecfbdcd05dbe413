// All that's known about one item.
import server/backend { User }
import ./access
import ./decisions { Standing }
import ./history { Story }
import ./hunts
import ./item { Owner }
import ./meaning
import ./roles
import ./state { State }
import ./suggestions { Signs, Suggestion }
import ./summaries { FindSummary, ItemSummary, LikelyPlace, PlaceSummary, ThingSummary }
import ./things { ThingStanding }

pub data SuggestedThing { thing: ThingSummary, standing: ThingStanding, signs: Signs }

// An attendant gets no `owner` and no `suggestions`. `all_places` are those that a find can be
// reported in.
pub data ItemPage {
  item: ItemSummary,
  standing: Standing,
  places: List<LikelyPlace>,
  find: FindSummary?,
  history: List<Story>,
  owner: Owner?,
  suggestions: List<SuggestedThing>,
  all_places: List<PlaceSummary>,
}

export query one(user: User, db: State, number: Int) -> ItemPage {
  claim succeeds == (db.items.row(number) is not none)
  claim if succeeds {
    (result.item.stage is :exhausted) == meaning.has_run_out(db, number)
  }

  claim if succeeds and db.items.row(number) is some(item) {
    result.history == history.of(db, hunts.of(db, number, item))
  }

  // A guest is never told that a place has been searched when no sweep of it counts.
  claim if succeeds and db.items.row(number) is some(item) {
    every it in result.places {
      if it.progress is :tried(_) { meaning.is_tried(db, number, item, it.place.id) }
    }
  }

  claim if succeeds {
    every tag: Int {
      result.suggestions.any(it => it.thing.tag == tag)
        == (roles.with_rank(user.role) is not :attendant and meaning.is_suggested(db, number, tag))
    }
  }

  hunt = access.hunt(db, number)
  suggested = if access.is_clerk(user) { suggestions.for_report(db, number) } else { [] }
  ItemPage {
    item: summaries.item(hunt),
    standing: decisions.standing(db, hunt),
    places: summaries.likely_places(db, hunt),
    find: hunt.item.find().map(find => summaries.find(db, find)),
    history: history.of(db, hunt),
    owner: access.owner(db, user, number),
    suggestions: suggested.map(it => suggested_thing(db, it)),
    all_places: summaries.all_places(db),
  }
}

fn suggested_thing(db: State, suggestion: Suggestion) -> SuggestedThing {
  tag = suggestion.tag
  SuggestedThing {
    thing: summaries.thing(db, tag, db.things.get(tag) else panic("things are never deleted")),
    standing: things.standing(db, tag),
    signs: suggestion.signs,
  }
}
