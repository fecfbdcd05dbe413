import router
import ../../src/sweeps

// Claims a place, and opens the list that comes with it.
pub view ClaimButton(place_id: Str, children: view(), ...button) {
  <button
    on.click={
      id = await Server.sweeps.start(place_id)
      router.push("/sweeps/{id}")
    }
    ...
  >
    children()
  </button>
}
