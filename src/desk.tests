import test_tabs { BrowserTab, css }
import server/scenarios { becomes_true, wait }
import ./finds
import ./main { play }
import ./scenes/resort { add_place, open_resort }
import ./scenes/screens { history_lines }
import ./sweeps

with scenarios, test_tabs

fn figures(tab: BrowserTab) -> List<Text> { tab.texts(css(".stats dd")) }

test "the clerk is told when an item's last place has been tried, and not before" {
  play(() => {
    resort = open_resort()
    _ = resort.lose("Hat", [resort.pool, resort.spa])
    resort.sweep(resort.pool)
    spa = resort.bo.send(Server.sweeps.start(resort.spa))
    _ = resort.lose("Key", [resort.spa])
    tab = resort.cleo.open_tab("/places")
    expect tab.count(css("nav .waiting")) == 0

    resort.bo.send(Server.sweeps.finish(spa, ""))
    expect becomes_true(15s, () => tab.texts(css("nav .waiting")) == ["1"])
    expect tab.is_visible("Every likely place has been tried for Hat.")
      and tab.count(css(".toast")) == 1
    tab.click(css("nav a[href='/desk']"))
    expect tab.texts(css(".exhausted strong, .exhausted .outcome, .exhausted small"))
      == ["Hat", "Not in Pool deck or Spa", "#1 · Mrs Okafor · Room 214"]

    tab.click("Close Hat as not found")
    expect figures(tab) == ["1", "0", "0"] and tab.count(css("nav .waiting")) == 0
    expect tab.is_visible("No search has run out of places.")
  })
}

test "the desk counts each stage, and lists the latest sweeps with their notes" {
  play(() => {
    resort = open_resort()
    for name in ["Hat", "Key", "Book"] { _ = resort.lose(name, [resort.pool]) }
    for name in ["Doll", "Ring", "Fin"] { _ = resort.lose(name, [resort.pool, resort.spa]) }
    resort.bo.send(Server.sweeps.leave(resort.bo.send(Server.sweeps.start(resort.spa))))
    wait(1m)
    pool = resort.ann.send(Server.sweeps.start(resort.pool))
    resort.ann.send(Server.finds.report(2, resort.pool, "By the steps"))
    resort.ann.send(Server.sweeps.finish(pool, "Very busy"))

    tab = resort.cleo.open_tab("/desk")
    expect figures(tab) == ["3", "2", "1"] and tab.texts(css("nav .waiting")) == ["3"]
    expect tab.count(css(".toast")) == 0
    expect tab.texts(css(".exhausted strong")) == ["Hat", "Book"]
    expect tab.texts(css(".searcher-note"))
      == ["Ann, in Pool deck: “Very busy”", "Ann, in Pool deck: “Very busy”"]
    expect tab.texts(css(".found .outcome")) == ["Found by Ann in Pool deck now: “By the steps”"]
    expect tab.texts(css(".latest strong, .latest .counts, .latest p")) == [
      "Pool deck",
      "6 on the list, 1 found",
      "“Very busy”",
      "Spa",
      "3 on the list, 0 found, unfinished",
    ]
    expect resort.ann.send(Server.desk.alerts()).is_empty()
    expect resort.ann.send(Server.desk.current()) fails e and e.kind is :forbidden
  })
}

test "a clerk turns down one find and returns the next" {
  play(() => {
    resort = open_resort()
    hat = resort.lose("Hat", [resort.pool])
    resort.ann.send(Server.finds.report(hat, resort.spa, ""))
    tab = resort.cleo.open_tab("/desk")
    tab.click("More for Hat")
    tab.click("It's the wrong item")
    tab.click("Keep searching")
    tab.click("Cancel")  // the offer to log it
    expect figures(tab) == ["1", "0", "0"]

    resort.bo.send(Server.finds.report(hat, resort.pool, ""))
    expect becomes_true(15s, () => tab.is_visible("Hat has been found."))
    tab.click("Return Hat")
    expect figures(tab) == ["0", "0", "0"] and tab.is_visible("Hat is back with its owner.")
    tab.visit("/items/{hat}")
    expect tab.texts(css(".stage")) == ["Returned"]
    tab.click("Reopen Hat")
    expect tab.texts(css(".stage")) == ["Found"]
  })
}

test "a clerk asks for another look in one place, and then in all" {
  play(() => {
    resort = open_resort()
    address = "/items/{resort.lose("Hat", [resort.pool, resort.spa])}"
    for place in [copy resort.pool, copy resort.spa] { resort.sweep(place) }
    expect resort.ann.open_tab(address).texts(css("main button")) == ["It's been found"]
    tab = resort.cleo.open_tab(address)
    tab.click("Look again in Spa")
    expect resort.waiting_places() == ["Spa"] and tab.is_visible("1 of 2 tried")
    tab.click("More for Hat")
    tab.click("Search every place again")
    tab.click("Search again")
    expect resort.waiting_places() == ["Pool deck", "Spa"]
    tab.click("More for Hat")
    tab.click("Withdraw the report")
    expect resort.waiting_places().is_empty() and tab.texts(css(".stage")) == ["Withdrawn"]
  })
}

test "correcting an item's name doesn't announce it again" {
  play(() => {
    resort = open_resort()
    resort.ann.send(Server.finds.report(resort.lose("Hta", [resort.pool]), resort.pool, ""))
    tab = resort.cleo.open_tab("/items/1/edit")
    tab.type("Item", "Hat")
    tab.click("Save")
    expect tab.has_text(css("h1"), "Hat") and tab.count(css(".toast")) == 0
  })
}

test "the earliest find is first at the desk, and a returned item isn't there" {
  play(() => {
    resort = open_resort()
    for name in ["Hat", "Key", "Book", "Doll"] { _ = resort.lose(name, [resort.pool]) }
    for number in [2, 4, 3, 1] {
      resort.ann.send(Server.finds.report(number, resort.pool, ""))
      wait(1m)
    }

    tab = resort.cleo.open_tab("/desk")
    tab.click("Return Doll")
    expect tab.texts(css(".found strong")) == ["Key", "Book", "Hat"]
  })
}

test "a find that nobody collects leaves the desk, and its page says so" {
  play(() => {
    resort = open_resort()
    ring = resort.lose("Gold wedding ring", [resort.spa])
    resort.ann.send(Server.finds.report(ring, resort.spa, ""))
    tab = resort.cleo.open_tab("/desk")
    tab.click("More for Gold wedding ring")
    tab.click("Nobody collected it")
    expect tab.is_visible("The report on Gold wedding ring is closed.")
    expect tab.is_visible("Nothing is waiting to be collected.") and figures(tab) == ["0", "0", "0"]

    tab.visit("/items/{ring}")
    expect tab.texts(css(".stage")) == ["Never collected"]
    expect history_lines(tab)[0] == "Cleo closed the report, since nobody collected it"
  })
}

test "the desk lists just the latest eight sweeps, with the newest first" {
  play(() => {
    resort = open_resort()
    rooms = List.filled_by(9, i => add_place(resort.cleo, "Room {i + 1}"))
    _ = resort.lose("Hat", copy rooms)
    for room in rooms {
      resort.sweep(room)
      wait(1m)
    }

    expect resort.cleo.open_tab("/desk").texts(css(".latest strong"))
      == ["Room 9", "Room 8", "Room 7", "Room 6", "Room 5", "Room 4", "Room 3", "Room 2"]
  })
}
