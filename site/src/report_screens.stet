// Where the clerk records a missing item, and edits its report.
import editing { Draft }
import router
import ../../src/places
import ../../src/reports { Entry }
import ./report_fields { ItemFields, OwnerFields, WhereFields }
import ./shell { Shell }

view NewReportScreen() at "/report" in Shell {
  live all_places = await Server.places.list()
  live offered = @all_places.filter(place => not place.is_retired)
  var draft = Draft<Entry>.blank()

  <title>"Report a missing item"</title>
  <h1>"Report a missing item"</h1>
  if @offered.is_empty() {
    <p class="empty">
      <a href="/places">"Add the resort's places"</a> "first, so that there's somewhere to search."
    </p>
  } else {
    <form
      class="report"
      edits={edit @draft}
      key={1}
      on.submit={
        number = await Server.reports.add(form)
        form.reset()
        router.push("/items/{number}")
      }
    >
      <ItemFields report={edit @draft.report}/>
      <WhereFields report={edit @draft.report} places={@offered}/>
      <OwnerFields owner={edit @draft.owner}/>
      <footer><button class="primary">"Start the search"</button></footer>
    </form>
  }
}

view EditReportScreen(number: Int) at "/items/{number}/edit" in Shell {
  live entry = await Server.reports.entry(number)
  live all_places = await Server.places.list()
  live offered =
    @all_places.filter(place => not place.is_retired or @entry.report.place_ids.has(place.id))
  var draft = Draft.of(@entry)
  live looks_different = @draft.report.name.text() != @entry.report.name
    or @draft.report.description.text() != @entry.report.description

  <title>"Edit report #{number}"</title>
  <h1>"Edit report #{number}"</h1>
  <form
    class="report"
    edits={edit @draft}
    key={number}
    on.submit={
      await Server.reports.update(number, form)
      router.push("/items/{number}")
    }
  >
    <ItemFields report={edit @draft.report}/>
    <div class="alert warning" hidden={not @looks_different}>
      <div class="stack">
        <p>"You've changed what to look for, so every place will be searched again."</p>
        <label>
          <input type="checkbox" name="is_correction"/>
          "It's a small correction, so keep the searches so far"
        </label>
      </div>
    </div>
    <WhereFields report={edit @draft.report} places={@offered}/>
    <OwnerFields owner={edit @draft.owner}/>
    <footer>
      <button type="button" on.click={router.push("/items/{number}")}>"Cancel"</button>
      <button class="primary">"Save"</button>
    </footer>
  </form>
}
