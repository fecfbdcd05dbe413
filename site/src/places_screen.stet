// The clerk's list of places.
import editing { Draft }
import ../../share/kinds { PlaceKind }
import ../../src/place { PlaceDetails }
import ../../src/places { ListedPlace }
import ./layout { Field }
import ./pictures { PlacePicture }
import ./shell { Shell }

view PlacesScreen() at "/" in Shell {
  live all = await Server.places.list()

  <title>"Places"</title>
  <header>
    <hgroup>
      <h1>"Places"</h1>
      <p>"Make each one small enough for one person to search in one go."</p>
    </hgroup>
  </header>
  <div class="with-aside">
    <div>
      if @all.is_empty() { <p class="empty">"There are no places yet."</p> }
      <ul class="list places">
        for listed in @all { <PlaceRow listed={listed}/> }
      </ul>
    </div>
    <NewPlaceForm/>
  </div>
}

view PlaceRow(listed: ListedPlace) {
  <li>
    <PlacePicture kind={listed.details.kind}/>
    <div><strong>{listed.details.name}</strong><small>{listed.details.tips}</small></div>
  </li>
}

view NewPlaceForm() {
  var draft = Draft<PlaceDetails>.blank()

  <form
    class="card"
    edits={edit @draft}
    key={1}
    on.submit={
      _ = await Server.places.add(form)
      form.reset()
    }
  >
    <h2>"Add a place"</h2>
    <PlaceFields details={edit @draft}/>
    <button class="primary">"Add place"</button>
  </form>
}

view PlaceFields(edit details: Draft<PlaceDetails>) {
  <Field label="Name" value={edit @details.name} required autocomplete="off"/>
  <label>
    "Kind"
    <select value={edit @details.kind}>
      for kind in PlaceKind.all { <option value={kind.name}>{kind.label}</option> }
    </select>
  </label>
  <label>
    "Where things turn up"
    <textarea
      value={edit @details.tips}
      placeholder="Under the loungers, in the towel bins"
    ></textarea>
  </label>
}
