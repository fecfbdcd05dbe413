import router
import widgets/dialog
import widgets/toasts
import ../../src/handovers
import ../../src/summaries { SweepSummary }

// Asks who should carry on with a sweep. Draw it where nobody else's change can take it away, so
// that its searcher gets an answer.
pub view HandoverDialog(sweep: SweepSummary, on.close) {
  live colleagues = Server.handovers.colleagues()

  <dialog.Dialog aria-label="Hand over this sweep" on.close={on.close()}>
    // allow(unchecked-edit): Only its searcher can hand a sweep over, so this replaces nobody's change.
    <form
      on.submit={
        await Server.handovers.make(sweep.id, form)
        toasts.show("You've handed over {sweep.place.name}.", kind: :success)
        router.push("/")
      }
    >
      <hgroup>
        <h2>"Hand over {sweep.place.name}"</h2>
        <p>
          "Your colleague carries on with this list. Your finds are kept, and can no longer be undone."
        </p>
      </hgroup>
      <div>
        <label>
          "Colleague"
          <select name="colleague_id" required>
            <option value="">"Choose a colleague"</option>
            for colleague in @colleagues else [] {
              <option value={colleague.id}>{colleague.name}</option>
            }
          </select>
        </label>
      </div>
      <div>
        <label>
          "A note for them, if you have one"
          <textarea name="note" placeholder="Done up to the kayak hut"></textarea>
        </label>
        <small class="muted">"It also goes in the history of each item on the list."</small>
      </div>
      <footer>
        <button type="button" on.click={on.close()}>"Cancel"</button>
        <button class="primary">"Hand it over"</button>
      </footer>
    </form>
  </dialog.Dialog>
}
