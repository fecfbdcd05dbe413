import test_tabs { css }
import server/scenarios { wait }
import ./finds
import ./main { play }
import ./resort { open_resort }
import ./sweeps

with scenarios, test_tabs

test "an item's history has its own events and sweeps, newest first" {
  play(() => {
    resort = open_resort()
    hat = resort.lose("Hat", [resort.pool, resort.spa, resort.beach])
    _ = resort.lose("Key", [resort.pool])
    wait(1m)
    resort.bo.send(Server.sweeps.leave(resort.bo.send(Server.sweeps.start(resort.pool))))
    wait(1m)
    resort.sweep(resort.pool)
    wait(1m)
    spa = resort.ann.send(Server.sweeps.start(resort.spa))
    beach = resort.bo.send(Server.sweeps.start(resort.beach))
    resort.ann.send(Server.finds.report(hat, resort.spa, "In the sauna"))
    wait(1m)
    resort.ann.send(Server.sweeps.finish(spa, ""))
    resort.bo.send(Server.sweeps.finish(beach, "High tide"))

    tab = resort.cleo.open_tab("/items/{hat}")
    expect tab.texts(css(".history p")) == [
      "Bo finished a sweep of Beach, which doesn't count for it",
      "“High tide”",
      "Ann found it in Spa",
      "“In the sauna”",
      "Ann searched Pool deck without finding it",
      "Bo's sweep of Pool deck wasn't finished",
      "Cleo took the report",
    ]
  })
}
