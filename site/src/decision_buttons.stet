// What a clerk can decide about an item. Each button passes the item as it was shown, so a decision
// that's made from an old screen is stopped.
import calls
import icons { Icon }
import widgets/dialog
import widgets/menus { Menu, MenuItem }
import widgets/toasts
import ../../src/decisions { Standing }
import ../../src/item { Closing }
import ../../src/summaries { FindSummary, ItemSummary }
import ./log_dialog

pub view DecisionButtons(standing: Standing, item: ItemSummary, find: FindSummary?) {
  live name = item.name
  live decision = calls.deciding_on(standing)

  action close(closing: Closing, news: Text) {
    skip if running

    await Server.decisions.close(@decision.seen, closing)
    toasts.show(news, kind: :success)
  }

  action reject_find() {
    skip if running

    detail = "The search for it will start again, in the places that haven't been tried."
    if await dialog.confirm("Is this the wrong item?", detail, accept: "Keep searching") {
      turned_down = copy find
      await Server.decisions.reject_find(@decision.seen)

      // A thing that was matched goes back on the shelf by itself.
      if turned_down is some(it) and it.tag is none { log_dialog.offer_to_log(item, it) }
    }
  }

  action look_again() {
    skip if running

    detail = "The sweeps so far will stop counting for {@name}, and each of its places will go back on the board."
    if await dialog.confirm("Search every place again?", detail, accept: "Search again") {
      await Server.decisions.look_again(@decision.seen, none)
    }
  }

  action reopen() {
    skip if running

    // An owner often withdraws a report because they've found the item, and may lose it again.
    if standing.stage is :withdrawn {
      detail = "Its earlier sweeps will still count. If {@name} has been lost again, it needs a new report instead."
      if not await dialog.confirm("Reopen this withdrawn report?", detail, accept: "Reopen it") {
        return
      }
    }

    await Server.decisions.reopen(@decision.seen)
  }

  match standing.stage {
    :found => {
      <button
        aria-label="Return {@name}"
        on.click={close(:returned, "{@name} is back with its owner.")}
      >
        "Returned to owner"
      </button>
      <More name={@name}>
        <MenuItem on.click={reject_find()}>"It's the wrong item"</MenuItem>
        <MenuItem on.click={close(:uncollected, "The report on {@name} is closed.")}>
          "Nobody collected it"
        </MenuItem>
      </More>
    }
    :searching | :exhausted => {
      if standing.stage is :exhausted {
        <button
          aria-label="Close {@name} as not found"
          on.click={close(:not_found, "The report on {@name} is closed.")}
        >
          "Close as not found"
        </button>
      }
      <More name={@name}>
        <MenuItem on.click={look_again()}>"Search every place again"</MenuItem>
        <MenuItem on.click={close(:withdrawn, "The report on {@name} is withdrawn.")}>
          "Withdraw the report"
        </MenuItem>
      </More>
    }
    :returned | :uncollected | :not_found | :withdrawn => {
      <button aria-label="Reopen {@name}" on.click={reopen()}>"Reopen"</button>
    }
  }
}

view More(name: Str, children: view()) {
  <Menu class="ghost icon" aria-label="More for {name}">
    view label() { <Icon name={icons.ellipsis}/> }
    children()
  </Menu>
}
