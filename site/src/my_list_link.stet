import icons { Icon }
import router
import widgets/toasts
import ../../src/handovers { Notice }

// The menu's link to the sweep that someone holds. If that was handed to them, it says so on
// whichever screen they have open, or as they open the app.
pub view MyListLink(id: Str, notice: Notice?) {
  live handover = (notice?.sweep_id, notice?.handovers)

  task announce {
    restart on @handover

    it = notice else return
    text = "{it.giver} handed you a sweep of {it.place}."
    if await toasts.show_with_button(text, "Open it") { router.push("/sweeps/{id}") }
  }

  <a href="/sweeps/{id}" aria-current={if router.segments().last() == id { "page" }}>
    <Icon name={icons.clipboard_list}/>"My list"
  </a>
}
