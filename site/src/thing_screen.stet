// One thing that has been handed in, and what has become of it.
import editing { Draft }
import locale
import router
import ../../src/account
import ../../src/shelf
import ../../src/things
import ./history_list { History }
import ./labels { StageBadge }
import ./layout { Field }
import ./pictures { ItemPicture }
import ./shell { Shell }
import ./suggestion_lists { SuggestedReports }
import ./thing_buttons { ThingButtons }
import ./thing_fields { LooksFields, PlaceField }

view ThingScreen(tag: Int) at "/shelf/{tag}" in Shell {
  live me = await Server.account.me()
  live page = await Server.shelf.one(tag)
  live thing = @page.thing

  <title>"H{tag} {@thing.name}"</title>
  <header class="titled">
    <ItemPicture kind={@thing.kind}/>
    <hgroup>
      <h1>{@thing.name} <StageBadge stage={@thing.stage}/></h1>
      <p>
        "H{tag} · {@thing.kind.label} · Found in "
        <bdi>{@thing.place}</bdi>
        ", {locale.date_time(@thing.found_at)}"
      </p>
    </hgroup>
    if @me.is_clerk { <ThingButtons thing={@thing} standing={@page.standing}/> }
  </header>
  if not @thing.description.is_blank() { <p class="description">{@thing.description}</p> }
  if @thing.number is some(number) {
    <p class="alert success match">
      <span>"Matched to " <a href="/items/{number}">"report #{number}"</a></span>
    </p>
  }
  <div class="stack thing">
    if not @page.suggestions.is_empty() {
      <SuggestedReports thing={@page.standing} suggestions={@page.suggestions}/>
    }
    if @me.is_clerk and @thing.stage is :on_shelf {
      <p class="muted">
        "To match it to a report that isn't suggested, "
        <a href="/items?filter=stage:searching,stage:exhausted,stage:not_found">
          "open that report"
        </a>
        "."
      </p>
    }
    <History stories={@page.history}/>
  </div>
}

view EditThingScreen(tag: Int) at "/shelf/{tag}/edit" in Shell {
  live details = await Server.things.details(tag)
  live places = await Server.shelf.places()
  var draft = Draft.of(@details)

  <title>"Edit H{tag}"</title>
  <h1>"Edit H{tag}"</h1>
  <form
    class="card thing"
    edits={edit @draft}
    key={tag}
    on.submit={
      await Server.things.update(tag, form)
      router.push("/shelf/{tag}")
    }
  >
    <LooksFields
      name={edit @draft.name}
      kind={edit @draft.kind}
      description={edit @draft.description}
    />
    <PlaceField place_id={edit @draft.place_id} places={@places}/>
    <Field label="Found at" type="datetime-local" value={edit @draft.found_at} required/>
    <p class="muted">
      "Once it's changed, it can be suggested again for reports that it was ruled out for."
    </p>
    <footer>
      <button type="button" on.click={router.push("/shelf/{tag}")}>"Cancel"</button>
      <button class="primary">"Save"</button>
    </footer>
  </form>
}
