// The clerk's list of places.
import editing { Draft }
import widgets/dialog
import ../../share/kinds { PlaceKind }
import ../../src/place { PlaceDetails }
import ../../src/places { ListedPlace }
import ./layout { Field }
import ./pictures { PlacePicture }
import ./shell { Shell }

view PlacesScreen() at "/places" in Shell {
  live all = await Server.places.list()

  <title>"Places"</title>
  <header>
    <hgroup>
      <h1>"Places"</h1>
      <p>"Make each one small enough for one person to search in one go."</p>
    </hgroup>
  </header>
  <div class="with-aside">
    <div>
      if @all.is_empty() { <p class="empty">"There are no places yet."</p> }
      <ul class="list places">
        for listed in @all { <PlaceRow listed={listed}/> }
      </ul>
    </div>
    <NewPlaceForm/>
  </div>
}

view PlaceRow(listed: ListedPlace) {
  live name = listed.details.name
  live verb = if listed.is_retired { "Bring back" } else { "Retire" }
  var is_editing = false

  <li class.retired={listed.is_retired}>
    <PlacePicture kind={listed.details.kind}/>
    <div><strong>{@name}</strong><small>{listed.details.tips}</small></div>
    if listed.is_retired { <span class="badge">"Retired"</span> }
    <button class="ghost small" aria-label="Edit {@name}" on.click={@is_editing = true}>
      "Edit"
    </button>
    <button
      class="ghost small"
      aria-label="{@verb} {@name}"
      on.click={await Server.places.set_retired(listed.id, not listed.is_retired)}
    >
      {@verb}
    </button>
    if @is_editing {
      <PlaceEditor listed={listed} on.close={@is_editing = false}/>
    }
  </li>
}

view PlaceEditor(listed: ListedPlace, on.close) {
  var draft = Draft.of(listed.details)

  <dialog.Dialog aria-label="Edit a place" on.close={on.close()}>
    <form
      edits={edit @draft}
      key={listed.id}
      on.submit={
        await Server.places.update(listed.id, form)
        on.close()
      }
    >
      <h2>"Edit a place"</h2>
      <PlaceFields details={edit @draft}/>
      <footer>
        <button type="button" on.click={on.close()}>"Cancel"</button>
        <button class="primary">"Save"</button>
      </footer>
    </form>
  </dialog.Dialog>
}

view NewPlaceForm() {
  var draft = Draft<PlaceDetails>.blank()

  <form
    class="card"
    edits={edit @draft}
    key={1}
    on.submit={
      _ = await Server.places.add(form)
      form.reset()
    }
  >
    <h2>"Add a place"</h2>
    <PlaceFields details={edit @draft}/>
    <button class="primary">"Add place"</button>
  </form>
}

view PlaceFields(edit details: Draft<PlaceDetails>) {
  <Field label="Name" value={edit @details.name} required autocomplete="off"/>
  <label>
    "Kind"
    <select value={edit @details.kind}>
      for kind in PlaceKind.all { <option value={kind.name}>{kind.label}</option> }
    </select>
  </label>
  <label>
    "Where things turn up"
    <textarea
      value={edit @details.tips}
      placeholder="Under the loungers, in the towel bins"
    ></textarea>
  </label>
}
