// All that's known about one item.
import server/backend { User }
import ./access
import ./item { Owner }
import ./state { State }
import ./summaries { ItemSummary, LikelyPlace }

// `owner` is none for an attendant.
pub data ItemPage { item: ItemSummary, places: List<LikelyPlace>, owner: Owner? }

export query one(user: User, db: State, number: Int) -> ItemPage {
  hunt = access.hunt(db, number)
  ItemPage {
    item: summaries.item(hunt),
    places: summaries.likely_places(db, hunt),
    owner: access.owner(db, user.role, number),
  }
}
