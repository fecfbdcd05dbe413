import test_tabs { css }
import server/scenarios { becomes_true, wait }
import ./decisions
import ./finds
import ./main { play }
import ./scenes/resort { open_resort }
import ./scenes/screens { settled, to_find }
import ./sweeps

with scenarios, test_tabs

test "a searcher gets one list, which a later report doesn't join" {
  play(() => {
    resort = open_resort()
    _ = resort.lose("Hat", [resort.pool, resort.spa])
    _ = resort.lose("Key", [resort.spa])
    _ = resort.lose("Inhaler", [resort.pool], is_urgent: true)
    tab = resort.ann.open_tab("/")
    tab.click("Claim Pool deck")
    expect to_find(tab) == ["Inhaler", "Hat"] and tab.is_visible("2 items to look for")

    _ = resort.lose("Book", [resort.pool])
    warning = "This sweep won't count for 1 item. Pool deck will go back on the board."
    expect becomes_true(15s, () => tab.is_visible(warning))
    expect to_find(tab) == ["Inhaler", "Hat"]

    tab.type("A note for the desk, if you have one", "The towel hut was locked")
    tab.click("Finish sweep")
    expect settled(tab)
      == ["Inhaler", "Looked for, and not there", "Hat", "Looked for, and not there"]
    expect tab.is_visible("“The towel hut was locked”")
      and tab.is_visible("Pool deck still has 1 open search.")
    if each(true, false) {
      tab.click("Sweep it again")
    } else {
      tab.click("Back to the board")
      tab.click("Claim Pool deck")
    }

    expect to_find(tab) == ["Book"]
    tab.click("Finish sweep")
    expect not tab.is_visible("Sweep it again")
  })
}

test "a claim and a finish each happen once, whatever the network does" {
  play(() => {
    resort = open_resort()
    _ = resort.lose("Hat", [resort.pool])
    tab = resort.ann.open_tab("/")
    tab.set_network(each(:lost_request(1), :lost_reply(1), :repeat(5s)), only: "sweeps/start")
    tab.click("Claim Pool deck")
    expect becomes_true(45s, () => to_find(tab) == ["Hat"])
    tab.set_network(each(:lost_request(1), :lost_reply(1), :repeat(5s)), only: "sweeps/finish")
    tab.click("Finish sweep")
    wait(45s)
    expect settled(tab) == ["Hat", "Looked for, and not there"]
    expect not tab.screen().contains("already")
  })
}

test "a sweep that's left puts its place back on the board" {
  play(() => {
    resort = open_resort()
    _ = resort.lose("Hat", [resort.pool])
    tab = resort.ann.open_tab("/")
    tab.click("Claim Pool deck")
    tab.click("Leave unfinished")
    tab.click("Leave it")
    expect tab.address() == "/" and tab.texts(css(".ranking .searches")) == ["1 search"]
  })
}

test "a searcher who leaves can tell the desk why" {
  play(() => {
    resort = open_resort()
    _ = resort.lose("Hat", [resort.spa])
    tab = resort.ann.open_tab("/")
    tab.click("Claim Spa")
    tab.type("A note for the desk, if you have one", "The sauna was locked")
    tab.click("Leave unfinished")
    tab.click("Cancel")
    tab.click("Leave unfinished")
    tab.click("Leave it")
    expect resort.cleo.open_tab("/desk").texts(css(".latest p")) == ["“The sauna was locked”"]
  })
}

test "whichever of the form's buttons ends a sweep, its note is saved and shown" {
  play(() => {
    resort = open_resort()
    hat = resort.lose("Hat", [resort.spa])
    address = "/sweeps/{resort.ann.send(Server.sweeps.start(resort.spa))}"
    tab = resort.ann.open_tab(address)
    buttons = tab.texts(css("main form button"))
    button = buttons[each(0..buttons.size)]
    tab.type("A note for the desk, if you have one", "Too dark")
    tab.click(button)
    if tab.count(css("dialog")) > 0 { tab.click(tab.texts(css("dialog button")).last() else "") }
    expect not tab.screen().contains("may not have been saved")

    cleo = resort.cleo.open_tab("/")
    for screen in ["/desk", "/items/{hat}", address] {
      cleo.visit(screen)
      expect cleo.is_visible("“Too dark”")
    }
  })
}

test "a clerk takes back a sweep that's running long, and its searcher is told" {
  play(() => {
    resort = open_resort()
    _ = resort.lose("Hat", [resort.pool])
    address = "/sweeps/{resort.ann.send(Server.sweeps.start(resort.pool))}"
    bo = resort.bo.open_tab(address)
    expect to_find(bo) == ["Hat"] and bo.texts(css("main button")) == ["Log a thing"]
    bo.close()

    wait(58m)
    cleo = resort.cleo.open_tab("/")
    expect not cleo.is_visible("Running long")
    wait(3m)
    expect cleo.is_visible("Running long")
    ann = resort.ann.open_tab(address)
    cleo.click("Pool deck")
    cleo.click("Take back")
    cleo.click("Take it back")
    expect becomes_true(15s, () => settled(ann) == ["Hat", "This sweep doesn't count for it"])
    expect ann.has_text(css(".ending"), "Taken back by a clerk")
      and not ann.is_visible("Finish sweep")
  })
}

test "a find leaves the other searcher's list as they watch, and its finder can undo it" {
  play(() => {
    resort = open_resort()
    for name in ["Hat", "Key"] { _ = resort.lose(name, [resort.pool, resort.spa]) }
    (ann, bo) = (resort.ann.open_tab("/"), resort.bo.open_tab("/"))
    ann.click("Claim Pool deck")
    bo.click("Claim Spa")
    ann.click("Found Hat")
    ann.type("Where exactly?", "On the bar")
    ann.click("Report found")
    expect to_find(ann) == ["Key"] and settled(ann) == ["Hat", "Found here: “On the bar”"]
    expect ann.texts(css(".to-find small")) == ["#2 · Last seen 1 hour ago"]
    expect ann.is_visible("Finishing tells the desk that you looked for 1 item here without luck.")
    expect ann.is_visible("Well spotted! Take it to the desk, tagged #1.")
    expect becomes_true(15s, () => to_find(bo) == ["Key"])
    expect settled(bo) == ["Hat", "Off the list. Found in Pool deck."]
    expect not bo.is_visible("Undo finding Hat")

    ann.click("Undo finding Hat")
    expect to_find(ann) == ["Hat", "Key"]
    expect becomes_true(
      15s,
      () => settled(bo) == ["Hat", "Off the list. It will be on a later list."],
    )
  })
}

test "a late undo leaves the item off its finder's list, which says why for as long as it lasts" {
  play(() => {
    resort = open_resort()
    (hat, key) = (resort.lose("Hat", [resort.pool, resort.spa]), resort.lose("Key", [resort.pool]))
    pool = resort.ann.send(Server.sweeps.start(resort.pool))
    spa = resort.bo.send(Server.sweeps.start(resort.spa))
    resort.ann.send(Server.finds.report(hat, resort.pool, ""))
    ann = resort.ann.open_tab("/sweeps/{pool}")
    wait(3m)
    ann.click("Undo finding Hat")
    why =
      "Off the list. The find was undone after more than two minutes, so it needs another sweep."
    expect to_find(ann) == ["Key"] and settled(ann) == ["Hat", why]

    // A quick undo doesn't change that reason, and no other item or list is given it.
    resort.ann.send(Server.finds.report(hat, resort.pool, ""))
    resort.ann.send(Server.finds.undo(hat))
    resort.cleo.send(Server.decisions.look_again(resort.seen(key), none))
    ann.reload()
    usual = "Off the list. It will be on a later list."
    expect settled(ann) == ["Hat", why, "Key", usual]
    expect settled(resort.bo.open_tab("/sweeps/{spa}")) == ["Hat", usual]
  })
}

test "a searcher reports something that wasn't on their list, from the item's page" {
  play(() => {
    resort = open_resort()
    _ = resort.lose("Hat", [resort.pool])
    key = resort.lose("Key", [resort.spa])
    sweep = resort.ann.send(Server.sweeps.start(resort.pool))
    tab = resort.ann.open_tab("/items/{key}")
    tab.click("It's been found")
    tab.type("Place", "Pool deck")
    tab.click("Report found")
    expect tab.has_text(css(".find"), "Found by Ann in Pool deck")
      and tab.texts(css(".stage")) == ["Found"]
    expect not tab.is_visible("It's been found")
    tab.visit("/sweeps/{sweep}")
    expect to_find(tab) == ["Hat"] and settled(tab) == ["Key", "Found here"]
  })
}

test "a searcher whose screen is behind learns that the item was found, or the place taken back" {
  play(() => {
    resort = open_resort()
    hat = resort.lose("Hat", [resort.pool])
    id = resort.ann.send(Server.sweeps.start(resort.pool))
    tab = resort.ann.open_tab("/sweeps/{id}")
    tab.click("Found Hat")
    tab.set_network(:late_request(2s))
    tab.click("Report found")
    resort.bo.send(Server.finds.report(hat, resort.spa, ""))
    expect becomes_true(
      10s,
      () => tab.is_visible("Bo already found that in Spa. Take yours to the desk as well."),
    )

    wait(10s)
    tab.click("Cancel")
    tab.set_network(:late_request(2s))
    tab.click("Finish sweep")
    resort.cleo.send(Server.sweeps.take_back(id))
    expect becomes_true(
      10s,
      () => tab.is_visible("A clerk has taken that place back, so the sweep can't count."),
    )
  })
}

test "tips show until a sweep ends, and an item is only urgent while its report is open" {
  play(() => {
    resort = open_resort()
    resort.edit_place(resort.pool, it => { it.tips = "Under the loungers" })
    inhaler = resort.lose("Blue inhaler", [resort.pool], is_urgent: true)
    ann = resort.ann.open_tab("/")
    ann.click("Claim Pool deck")
    expect ann.is_visible("Under the loungers")
    expect ann.texts(css(".to-find strong, .to-find .badge")) == ["Blue inhaler", "Urgent"]

    resort.close(inhaler, :withdrawn)
    expect becomes_true(
      15s,
      () => settled(ann) == ["Blue inhaler", "Off the list. The report was closed."],
    )
    cleo = resort.cleo.open_tab("/items/{inhaler}")
    expect cleo.texts(css("h1 .badge")) == ["Withdrawn"]

    ann.click("Finish sweep")
    expect ann.has_text(css(".ending"), "Sweep finished")
      and not ann.is_visible("Under the loungers")
    for button in ["Reopen Blue inhaler", "Reopen it"] { cleo.click(button) }
    expect cleo.texts(css("h1 .badge")) == ["Searching", "Urgent"]
  })
}
