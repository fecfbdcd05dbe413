import test_tabs { css }
import server/scenarios { wait }
import ./finds
import ./items
import ./main { play }
import ./scenes/resort { open_resort }
import ./sweeps

with scenarios

test "a report is only closed as not found once every likely place has been tried" {
  play(() => {
    resort = open_resort()
    hat = resort.lose("Hat", [resort.pool, resort.spa])
    resort.sweep(resort.pool)
    spa = resort.bo.send(Server.sweeps.start(resort.spa))
    expect resort.close(hat, :not_found) fails e
      and e.message == "Some of its likely places haven't been tried yet."
    resort.bo.send(Server.sweeps.finish(spa, ""))
    resort.close(hat, :not_found)
    expect resort.ann.send(Server.finds.report(hat, resort.pool, "")) fails e
      and e.message == "That report has been closed. Take what you found to the desk."
    resort.cleo.send(Server.decisions.reopen(resort.seen(hat)))
    expect resort.stage(hat) is :exhausted
  })
}

test "only what has been found is returned, and reopening puts it back at the desk" {
  play(() => {
    resort = open_resort()
    (hat, closing) =
      (resort.lose("Hat", [resort.pool]), each(Closing.returned, Closing.uncollected))
    expect resort.close(hat, closing) fails e
      and e.message == "That item isn't waiting for its owner."
    resort.ann.send(Server.finds.report(hat, resort.pool, ""))
    expect resort.close(hat, :withdrawn) fails e and e.message == "That item is no longer missing."
    resort.close(hat, closing)
    expect resort.stage(hat).name == closing.name
    resort.cleo.send(Server.decisions.reopen(resort.seen(hat)))
    expect resort.stage(hat) is :found
  })
}

test "after a wrong find, earlier sweeps still count, but the finder's doesn't" {
  play(() => {
    resort = open_resort()
    hat = resort.lose("Hat", [resort.pool, resort.spa])
    resort.sweep(resort.pool)
    spa = resort.bo.send(Server.sweeps.start(resort.spa))
    resort.bo.send(Server.finds.report(hat, resort.spa, ""))
    is_rejected_first = each(true, false)
    if not is_rejected_first { resort.bo.send(Server.sweeps.finish(spa, "")) }
    resort.cleo.send(Server.decisions.reject_find(resort.seen(hat)))
    if is_rejected_first { resort.bo.send(Server.sweeps.finish(spa, "")) }
    expect resort.waiting_places() == ["Spa"]
  })
}

test "a sweep that was under way when a report was withdrawn doesn't count once it's reopened" {
  play(() => {
    resort = open_resort()
    hat = resort.lose("Hat", [resort.pool])
    pool = resort.bo.send(Server.sweeps.start(resort.pool))
    resort.close(hat, :withdrawn)
    resort.bo.send(Server.sweeps.finish(pool, ""))
    resort.cleo.send(Server.decisions.reopen(resort.seen(hat)))
    expect resort.waiting_places() == ["Pool deck"]
  })
}

test "another look covers one place or all, and leaves other items alone" {
  play(() => {
    resort = open_resort()
    (hat, key) = (resort.lose("Hat", [resort.pool, resort.spa]), resort.lose("Key", [resort.pool]))
    for place in [copy resort.pool, copy resort.spa] { resort.sweep(place) }
    resort.cleo.send(Server.decisions.look_again(resort.seen(hat), resort.pool))
    expect resort.waiting_places() == ["Pool deck"] and resort.stage(key) is :exhausted
    resort.cleo.send(Server.decisions.look_again(resort.seen(hat), none))
    expect resort.waiting_places() == ["Pool deck", "Spa"]
    expect resort.cleo.send(Server.decisions.look_again(resort.seen(hat), resort.beach)) fails e
      and e.message == "That isn't one of the item's likely places."
  })
}

test "a clerk who is looking at an old find can't return a newer one" {
  play(() => {
    resort = open_resort()
    hat = resort.lose("Hat", [resort.pool])
    resort.ann.send(Server.finds.report(hat, resort.pool, ""))
    first_find = resort.seen(hat)
    resort.cleo.send(Server.decisions.reject_find(first_find))
    resort.bo.send(Server.finds.report(hat, resort.spa, ""))
    expect resort.cleo.send(Server.decisions.close(first_find, :returned)) fails e
      and e.code == "changed_elsewhere"
  })
}

test "an attendant can't make any of the clerk's decisions" {
  play(() => {
    resort = open_resort()
    hat = resort.seen(resort.lose("Hat", [resort.pool]))
    for call in [
      Server.decisions.close(hat, :withdrawn),
      Server.decisions.reopen(hat),
      Server.decisions.reject_find(hat),
      Server.decisions.look_again(hat, none),
    ] {
      expect resort.ann.send(call) fails e and e.kind is :forbidden
    }
  })
}

const reopening_warning =
  "Its earlier sweeps will still count. If Hat has been lost again, it needs a new report instead."

test "a clerk is warned before reopening a withdrawn report, and may cancel or go ahead"
    with test_tabs {
  play(() => {
    resort = open_resort()
    hat = resort.lose("Hat", [resort.pool])
    resort.sweep(resort.pool)
    resort.close(hat, :withdrawn)
    history = resort.cleo.send(Server.items.one(hat)).history
    tab = resort.cleo.open_tab("/items/{hat}")
    tab.click("Reopen Hat")
    expect tab.is_visible(reopening_warning)
    tab.click("Cancel")
    expect tab.texts(css(".stage")) == ["Withdrawn"]
    expect resort.cleo.send(Server.items.one(hat)).history == history

    tab.click("Reopen Hat")
    tab.click("Reopen it")
    expect tab.texts(css(".stage")) == ["Every place tried"]
    tab.visit("/desk")
    tab.click("Close Hat as not found")
    tab.visit("/items/{hat}")
    tab.click("Reopen Hat")
    expect tab.count(css("dialog")) == 0 and tab.texts(css(".stage")) == ["Every place tried"]
  })
}

test "however a report was closed, reopening puts it back, and only asks first if it was withdrawn"
    with test_tabs {
  play(() => {
    resort = open_resort()
    hat = resort.lose("Hat", [resort.pool])
    closing = Closing.all[each(0..Closing.all.size)]
    if closing is :not_found or each(true, false) { resort.sweep(resort.pool) }
    if closing is :returned | :uncollected {
      resort.ann.send(Server.finds.report(hat, resort.spa, ""))
    }

    was = resort.stage(hat)
    resort.close(hat, closing)

    tab = resort.cleo.open_tab("/items/{hat}")
    tab.click("Reopen Hat")
    expect tab.is_visible(reopening_warning) == (closing is :withdrawn)
    if closing is :withdrawn {
      expect resort.stage(hat) is :withdrawn
      tab.click("Reopen it")
    }

    expect resort.stage(hat) == was
  })
}

test "a screen that's behind can't reopen a withdrawn report without the warning" with test_tabs {
  play(() => {
    resort = open_resort()
    hat = resort.lose("Hat", [resort.pool])
    resort.sweep(resort.pool)
    resort.close(hat, :not_found)
    tab = resort.cleo.open_tab("/items/{hat}")
    tab.set_network(:late_request(2s))
    tab.click("Reopen Hat")
    resort.cleo.send(Server.decisions.reopen(resort.seen(hat)))
    resort.close(hat, :withdrawn)
    wait(15s)
    expect resort.stage(hat) is :withdrawn and tab.texts(css(".stage")) == ["Withdrawn"]
  })
}
