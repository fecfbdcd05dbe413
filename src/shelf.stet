// What the page is told about the things that have been handed in.
import server/backend { User }
import ./access
import ./history { Story }
import ./state { State }
import ./summaries { ThingSummary }
import ./thing_history

pub data ThingPage { thing: ThingSummary, history: List<Story> }

export query one(_: User, db: State, tag: Int) -> ThingPage {
  ThingPage {
    thing: summaries.thing(db, tag, access.thing(db, tag)),
    history: thing_history.of(db, tag),
  }
}
