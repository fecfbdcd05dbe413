// Ann's sweep of the spa, which is where the scenes about handovers start.
import calls { ExportCall }
import server/scenarios { TestClient }
import ../handovers
import ../sweeps
import ./clock { wait_until }
import ./resort { open_resort, Resort }
import ./staff { id_of, joined }

pub const hat = 1
pub const ring = 2

// Cy is a third attendant, and `id` is the sweep's.
pub data Shift { resort: Resort, cy: TestClient, id: Text }

// A hat and a ring were last seen in the spa at 08:00, and Ann claims it at 09:00.
pub fn ann_in_the_spa() -> Shift {
  (resort, cy) = (open_resort(), joined("Cy"))
  wait_until("09:00", day: 2)
  for name in ["Hat", "Ring"] { _ = resort.lose(name, [resort.spa]) }
  Shift { resort, cy, id: resort.ann.send(Server.sweeps.start(resort.spa)) }
}

// The call that hands the sweep to this person.
pub fn Shift.handing_to(self, name: Str, note: Str = "") -> ExportCall<()> {
  Server.handovers.make(@id, id_of(@resort.cleo, name), note)
}
