import icons { Icon }
import widgets/toasts
import ../../src/desk { Alert }

// The menu's link to the desk. It counts what's waiting there, and announces each new arrival on
// whichever screen the clerk has open.
pub view DeskLink(alerts: List<Alert>, ...a) {
  var known = alerts

  task announce {
    restart on alerts

    for alert in alerts {
      is_known = @known.any(it => it.number == alert.number and it.stage == alert.stage)
      if not is_known { announce_one(alert) }
    }

    // One thing can be suggested for many reports, so they share a notice.
    had_one = Set.of(@known.filter(it => it.has_suggestion).map(it => it.number))
    announce_suggestions(alerts.filter(it => it.has_suggestion and not had_one.has(it.number)))
    @known = alerts
  }

  <a href="/desk" ...>
    <Icon name={icons.concierge_bell}/>
    "Desk"
    if not alerts.is_empty() { <span class="badge waiting">"{alerts.size}"</span> }
  </a>
}

fn announce_one(alert: Alert) {
  if alert.stage is :exhausted {
    toasts.show(
      "Every likely place has been tried for {alert.name}.",
      kind: :warning,
      duration: 10s,
    )
  } else if alert.stage is :found {
    toasts.show("{alert.name} has been found.", kind: :success, duration: 10s)
  }
}

fn announce_suggestions(alerts: [Alert]) {
  if alerts.is_empty() { return }
  whom: Text = if alerts is [only] { only.name } else { "{alerts.size} reports" }
  toasts.show("The shelf has a suggestion for {whom}.", duration: 10s)
}
