// Where anyone logs a thing that has been handed in.
import editing { Draft }
import icons { Icon }
import widgets/dialog
import widgets/toasts
import ../../src/shelf
import ../../src/things { NewThing }
import ./layout { Field }
import ./thing_fields { LooksFields, PlaceField }

// The form starts with `place_id` as where the thing was found.
pub view LogButton(place_id: Str = "", ...button) {
  var is_open = false

  <button type="button" on.click={@is_open = true} ...>
    <Icon name={icons.plus}/>"Log a thing"
  </button>
  if @is_open {
    <LogDialog place_id={place_id} on.close={@is_open = false}/>
  }
}

view LogDialog(place_id: Str, on.close) {
  live places = Server.shelf.places()
  var draft = Draft<NewThing>.blank().preset((edit new) => new.place_id.set(place_id))

  <dialog.Dialog aria-label="Log a thing" on.close={on.close()}>
    <form
      edits={edit @draft}
      key={1}
      on.submit={
        tag = await Server.things.log(form)
        form.reset()
        toasts.show("Tag it H{tag}, and put it on the shelf.", kind: :success, duration: 30s)
        on.close()
      }
    >
      <h2>"Log a thing"</h2>
      <LooksFields
        name={edit @draft.name}
        kind={edit @draft.kind}
        description={edit @draft.description}
      />
      if @places is some(places) {
        <PlaceField place_id={edit @draft.place_id} places={places}/>
      }
      <div>
        <Field label="Found at" type="datetime-local" value={edit @draft.found_at}/>
        <small class="muted">"Leave this blank if it was just now."</small>
      </div>
      <footer>
        <button type="button" on.click={on.close()}>"Cancel"</button>
        <button class="primary">"Log it"</button>
      </footer>
    </form>
  </dialog.Dialog>
}
