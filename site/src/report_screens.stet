// Where the clerk records a missing item.
import editing { Draft }
import router
import ../../src/places
import ../../src/reports { Entry }
import ./report_fields { ItemFields, OwnerFields, WhereFields }
import ./shell { Shell }

view NewReportScreen() at "/report" in Shell {
  live all_places = await Server.places.list()
  live offered = @all_places.filter(place => not place.is_retired)
  var draft = Draft<Entry>.blank()

  <title>"Report a missing item"</title>
  <h1>"Report a missing item"</h1>
  if @offered.is_empty() {
    <p class="empty">
      <a href="/places">"Add the resort's places"</a> "first, so that there's somewhere to search."
    </p>
  } else {
    <form
      class="report"
      edits={edit @draft}
      key={1}
      on.submit={
        number = await Server.reports.add(form)
        form.reset()
        router.push("/items/{number}")
      }
    >
      <ItemFields report={edit @draft.report}/>
      <WhereFields report={edit @draft.report} places={@offered}/>
      <OwnerFields owner={edit @draft.owner}/>
      <footer><button class="primary">"Start the search"</button></footer>
    </form>
  }
}
