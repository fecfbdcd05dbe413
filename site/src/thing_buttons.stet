// What a clerk can do with a thing. Each decision passes the thing as it was shown.
import calls
import icons { Icon }
import widgets/dialog
import ../../src/summaries { ThingSummary }
import ../../src/thing { Removal }
import ../../src/things { ThingStanding }

pub view ThingButtons(thing: ThingSummary, standing: ThingStanding) {
  live decision = calls.deciding_on(standing)
  var is_taking_off = false

  <div class="row actions">
    match thing.stage {
      :on_shelf => {
        <a class="button" href="/shelf/{thing.tag}/edit"><Icon name={icons.pencil}/>"Edit"</a>
        <button on.click={@is_taking_off = true}>"Take off the shelf"</button>
      }
      :matched | :returned | :uncollected => {}  // These are decided with the report.
      :given_back | :disposed_of | :mistake => {
        <button on.click={await Server.things.put_back(@decision.seen)}>"Put it back"</button>
      }
    }
  </div>
  if @is_taking_off {
    <dialog.Dialog aria-label="Take H{thing.tag} off the shelf" on.close={@is_taking_off = false}>
      <form
        on.submit={
          await Server.things.take_off(@decision.seen, form)
          @is_taking_off = false
        }
      >
        <h2>"Take H{thing.tag} off the shelf"</h2>
        <fieldset name="removal">
          <legend>"What happened to it?"</legend>
          for removal in Removal.all {
            <label>
              <input type="radio" name="removal" value={removal.name} required/>
              {removal_label(removal)}
            </label>
          }
        </fieldset>
        <div>
          <label>
            "A note, which only clerks see"
            <textarea name="note" placeholder="Who collected it, or where it went"></textarea>
          </label>
        </div>
        <footer>
          <button type="button" on.click={@is_taking_off = false}>"Cancel"</button>
          <button class="primary">"Take it off"</button>
        </footer>
      </form>
    </dialog.Dialog>
  }
}

table removal_label(removal: Removal) -> Str {
  :given_back  => "It was given to its owner"
  :disposed_of => "It was disposed of"
  :mistake     => "It was logged by mistake"
}
