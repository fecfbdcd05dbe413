// The resort at noon on March 10, which is where the shelf's scenes start.
import server/scenarios
import ./clock { march, wait_until }
import ./resort { add_place, open_resort, Resort }

// H1 is a hat, unless `with_hat` is false. It was found on the pool deck at 10:00.
pub fn at_noon(with_hat: Bool = true) -> Resort {
  wait_until("12:00", day: 10)
  resort = open_resort()
  if with_hat { _ = resort.hand_in(found_at: march(10, "10:00")) }
  resort
}

// Has Cleo record a sun hat that was last seen at 09:00, and may be on the pool deck or in the spa.
pub fn lose_sun_hat(resort: Resort, name: Str = "Straw sun hat") -> Int {
  resort.lose(name, [resort.pool, resort.spa], kind: :clothing, last_seen: march(10, "09:00"))
}

// Has Ann search both of the sun hat's places.
pub fn try_both(resort: Resort) {
  resort.sweep(resort.pool)
  resort.sweep(resort.spa)
}

// H1 to H6, which are each near the edge of being suggested for the sun hat.
pub fn fill_shelf(resort: Resort) {
  lobby = add_place(resort.cleo, "Lobby")
  _ = resort.hand_in("Blue HAT", :clothing, copy lobby, march(10, "11:00"))
  _ = resort.hand_in("Scarf", :clothing, resort.spa, march(10, "10:00"))
  _ = resort.hand_in("Sun-hat", :clothing, resort.spa, march(9, "09:00"))
  _ = resort.hand_in("Sun-hat", :clothing, resort.spa, march(9, "08:59"))
  _ = resort.hand_in("Hats", :clothing, copy lobby, march(10, "11:00"))
  _ = resort.hand_in("Sun cream", :medicine, lobby, march(10, "11:00"))
}
