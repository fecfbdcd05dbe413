// One thing that has been handed in, and what has become of it.
import locale
import ../../src/shelf
import ./history_list { History }
import ./pictures { ItemPicture }
import ./shell { Shell }

view ThingScreen(tag: Int) at "/shelf/{tag}" in Shell {
  live page = await Server.shelf.one(tag)
  live thing = @page.thing

  <title>"H{tag} {@thing.name}"</title>
  <header class="titled">
    <ItemPicture kind={@thing.kind}/>
    <hgroup>
      <h1>{@thing.name}</h1>
      <p>"H{tag} · {@thing.kind.label} · Found in {@thing.place}, {locale.date_time(@thing.found_at)}"</p>
    </hgroup>
  </header>
  if not @thing.description.is_blank() { <p class="description">{@thing.description}</p> }
  <div class="stack thing">
    <History stories={@page.history}/>
  </div>
}
