import test_tabs { css }
import server/scenarios { wait }
import ./finds
import ./main { play }
import ./scenes/resort { open_resort }
import ./sweeps

with scenarios

test "an item's page says how far each likely place has got" with test_tabs {
  play(() => {
    resort = open_resort()
    _ = resort.lose("Key", [resort.spa])
    _ = resort.bo.send(Server.sweeps.start(resort.spa))
    hat = resort.lose("Hat", [resort.pool, resort.spa, resort.beach])
    resort.sweep(resort.pool)
    wait(10m)
    _ = resort.ann.send(Server.sweeps.start(resort.beach))

    tab = resort.cleo.open_tab("/items/{hat}")
    expect tab.texts(css(".likely-places strong")) == ["Beach", "Pool deck", "Spa"]
    expect tab.texts(css(".likely-places small")) == [
      "Ann is searching now",
      "Searched by Ann 10 minutes ago",
      "Needs the next sweep, since Bo's doesn't cover it",
    ]
    expect tab.is_visible("1 of 3 tried") and tab.texts(css(".stage")) == ["Searching"]
  })
}

test "a clerk sees the owner, and an attendant isn't sent them" with test_tabs {
  play(() => {
    resort = open_resort()
    address = "/items/{resort.lose("Hat", [resort.pool])}"
    expect resort.cleo.open_tab(address).texts(css(".owner dd")) == ["Mrs Okafor", "214"]
    tab = resort.ann.open_tab(address)
    expect tab.has_text(css("h1"), "Hat") and not tab.received_text().contains("Okafor")
  })
}

test "the place where an item turned up says so, though its sweep was finished" with test_tabs {
  play(() => {
    resort = open_resort()
    hat = resort.lose("Hat", [resort.pool, resort.spa])
    pool = resort.ann.send(Server.sweeps.start(resort.pool))
    resort.ann.send(Server.finds.report(hat, resort.pool, ""))
    resort.ann.send(Server.sweeps.finish(pool, ""))
    tab = resort.cleo.open_tab("/items/{hat}")
    expect tab.texts(css(".likely-places small")) == ["Found here", "Not searched"]
    expect tab.has_text(css(".titled"), "#1 · Last seen Mar 1, 2027, 8:00")
  })
}
