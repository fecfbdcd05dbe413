// Ann's sweep of the spa, which is where the scenes about handovers start.
import calls { ExportCall }
import server/scenarios { TestClient, wait }
import ./account { joined }
import ./board
import ./desk
import ./handovers
import ./items
import ./people { id_of }
import ./resort { open_resort, Resort }
import ./sun_hat { march }
import ./sweep_lists
import ./sweeps

pub const hat = 1
pub const ring = 2

// Cy is a third attendant, and `id` is the sweep's.
pub data Shift { resort: Resort, cy: TestClient, id: Text }

// A hat and a ring were last seen in the spa at 08:00, and Ann claims it at 09:00.
pub fn ann_in_the_spa() -> Shift {
  (resort, cy) = (open_resort(), joined("Cy"))
  wait_until("09:00")
  for name in ["Hat", "Ring"] { _ = resort.lose(name, [resort.spa]) }
  Shift { resort, cy, id: resort.ann.send(Server.sweeps.start(resort.spa)) }
}

pub fn wait_until(clock: Str) { wait(march(2, clock) - Clock.now()) }

// The call that hands the sweep to this person.
pub fn Shift.handing_to(self, name: Str, note: Str = "") -> ExportCall<()> {
  Server.handovers.make(@id, id_of(@resort.cleo, name), note)
}

// Who the board says is out searching, and where.
pub fn Shift.searchers(self) -> List<Text> {
  underway = @resort.cleo.send(Server.board.current()).underway
  underway.map(it => "{it.sweep.searcher} in {it.sweep.place.name}")
}

// The places that are free, and how many searches each needs.
pub fn Shift.open_searches(self) -> List<(Text, Int)> {
  @resort.cleo.send(Server.board.current()).ranked.map(it => (copy it.place.name, it.searches))
}

// The items that have had every place tried.
pub fn Shift.exhausted(self) -> List<Int> {
  @resort.cleo.send(Server.desk.current()).exhausted.map(it => it.item.number)
}

// The lines of an item's history and their notes, newest first.
pub fn Shift.history(self, number: Int) -> List<Text> {
  stories = @resort.cleo.send(Server.items.one(number)).history
  stories.map(it => if it.note.is_empty() { copy it.text } else { "{it.text}: {it.note}" })
}

pub fn list_of(person: TestClient) -> Text? { person.send(Server.sweep_lists.mine()) }
