// Where a clerk matches a thing on the shelf to a report.
import calls
import extra/data_table { Query }
import widgets/combobox { Combobox }
import widgets/dialog
import ../../src/decisions { Standing }
import ../../src/matches
import ../../src/shelf
import ../../src/things { ThingStanding }
import ./labels { ThingLines }
import ./pictures { ItemPicture }

pub view MatchButton(report: Standing, thing: ThingStanding, on.done) {
  live on_report = calls.deciding_on(report)
  live on_thing = calls.deciding_on(thing)

  <button
    aria-label="Match H{thing.tag} to #{report.number}"
    on.click={
      await Server.matches.make(@on_report.seen, @on_thing.seen)
      await on.done()
    }
  >
    "Match"
  </button>
}

// For any thing on the shelf, whether or not it's suggested.
pub view MatchDialog(report: Standing, name: Str, on.close) {
  var search = ""
  var chosen: Int? = none
  live found = Server.shelf.page(Query { search: @search, filter: "stage:on_shelf" })

  <dialog.Dialog aria-label="Match a thing" on.close={on.close()}>
    <div class="stack matching">
      <hgroup>
        <h2>"Match a thing to {name}"</h2><p>"It will then wait at the desk for its owner."</p>
      </hgroup>
      <Combobox
        text={@search}
        options={@found?.rows else []}
        mode={:always_open}
        no_options={if @found is none { "Looking…" } else { "Nothing like that is on the shelf." }}
        aria-label="Search the shelf"
        placeholder="Search by name, place or tag"
        on.input={@search = value}
        on.pick={@chosen = value.tag}
      >
        view row(thing) {
          <span>"H{thing.tag} " <bdi>{thing.name}</bdi> " · " <bdi>{thing.place}</bdi></span>
        }
      </Combobox>
      if @chosen is some(tag) {
        <Chosen key={tag} report={report} tag={tag} on.done={on.close()}/>
      }
      <div class="row"><button class="end" on.click={on.close()}>"Cancel"</button></div>
    </div>
  </dialog.Dialog>
}

view Chosen(report: Standing, tag: Int, on.done) {
  live page = Server.shelf.one(tag)

  if @page is some(page) {
    <ul class="item-cards">
      <li class="card">
        <ItemPicture kind={page.thing.kind}/>
        <div><ThingLines thing={page.thing}/></div>
        <MatchButton report={report} thing={page.standing} on.done={await on.done()}/>
      </li>
    </ul>
  }
}
