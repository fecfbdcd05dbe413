// Times for scenes, which start on March 1, 2027, just after 09:00.
import time
import server/scenarios { wait }

// A time on a day in March, such as `march(10, "09:00")`.
pub fn march(day: Int, clock: Str) -> Moment {
  time.parse("2027-03-{day.zero_pad(2)}T{clock}:00Z") else panic("that's a time")
}

// Waits for this time later today, or else on the day in March that's given.
pub fn wait_until(clock: Str, day: Int? = none) {
  wait(march(day else time.date(Clock.now()).day, clock) - Clock.now())
}
