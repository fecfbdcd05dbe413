// The resort at noon on March 10, which is where the shelf's scenes start.
import calls { Edit }
import time
import server/scenarios { wait }
import ./item { Owner, Report }
import ./items
import ./reports { Entry }
import ./resort { open_resort, Resort }
import ./shelf

// A time on a day in March, such as `march(10, "09:00")`.
pub fn march(day: Int, clock: Str) -> Moment {
  time.parse("2027-03-{day.zero_pad(2)}T{clock}:00Z") else panic("that's a time")
}

// H1 is a hat, unless `with_hat` is false. It was found on the pool deck at 10:00.
pub fn at_noon(with_hat: Bool = true) -> Resort {
  wait(march(10, "12:00") - Clock.now())
  resort = open_resort()
  if with_hat { _ = resort.hand_in(found_at: march(10, "10:00")) }
  resort
}

// Has Cleo record a sun hat that was last seen at 09:00, and may be on the pool deck or in the spa.
pub fn lose_sun_hat(resort: Resort, name: Str = "Straw sun hat") -> Int {
  report = Report {
    name,
    kind: :clothing,
    last_seen: march(10, "09:00"),
    place_ids: [resort.pool, resort.spa],
  }

  resort.cleo.send(Server.reports.add(Entry { report, owner: Owner { name: "Mr Lind" } }))
}

// The tags that Cleo is shown for a report, in order.
pub fn tags_for(resort: Resort, number: Int) -> List<Int> {
  resort.cleo.send(Server.items.one(number)).suggestions.map(it => it.thing.tag)
}

pub fn numbers_for(resort: Resort, tag: Int) -> List<Int> {
  resort.cleo.send(Server.shelf.one(tag)).suggestions.map(it => it.item.number)
}

// Has Ann search both of the sun hat's places.
pub fn try_both(resort: Resort) {
  resort.sweep(resort.pool)
  resort.sweep(resort.spa)
}

// Has Cleo add to a report's description.
pub fn reword(resort: Resort, number: Int, is_correction: Bool) {
  was = resort.cleo.send(Server.reports.entry(number))
  var edited = copy was
  edited.report.description += "Wide brim. "
  _ = resort.cleo.send(Server.reports.update(number, Edit.of(was, edited), is_correction))
}

pub fn latest_line(resort: Resort, number: Int) -> Text {
  resort.ann.send(Server.items.one(number)).history[0].text
}
