import calls { Edit }
import test_tabs { css, open_blank_tab }
import server/scenarios { kill, start, wait }
import ./decisions
import ./finds
import ./main { play }
import ./reports
import ./scenes/clock { march }
import ./scenes/resort { add_place, entry_for, open_resort }
import ./scenes/screens { history_lines, sign_in_by_form }
import ./sweeps

with scenarios, test_tabs

test "an edit's line names the places that were added and dropped, and never changes" {
  play(() => {
    resort = open_resort()
    gym = add_place(resort.cleo, "Gym")
    lobby = add_place(resort.cleo, "Lobby")
    hat = resort.lose("Hat", [resort.pool, resort.spa, gym])
    resort.sweep(gym)
    resort.edit_report(hat, entry => { entry.report.place_ids = [resort.pool, lobby] })
    history: List<Text> = [
      "Cleo added Lobby; dropped Spa untried; dropped Gym, which had been tried",
      "Ann finished a sweep of Gym",
      "Cleo took the report",
    ]

    expect history_lines(resort.ann.open_tab("/items/{hat}")) == history

    resort.edit_place(resort.spa, it => { it.name = "Wellness" })
    resort.cleo.send(Server.decisions.look_again(resort.seen(hat), none))
    kill()
    start([])
    expect history_lines(resort.bo.open_tab("/items/{hat}"))[1..] == history
  })
}

test "each move of last seen has a line with both times" {
  play(() => {
    resort = open_resort()
    hat = resort.lose("Hat", [resort.spa], last_seen: march(1, "09:00"))
    wait(1h)
    resort.sweep(resort.spa)
    wait(2h)
    tab = resort.cleo.open_tab("/items/{hat}")
    for (at, stage) in [("11:00", "Searching"), ("09:00", "Every place tried")] {
      tab.click("Edit")
      tab.type("Last seen", "2027-03-01T{at}")
      tab.click("Save")
      expect tab.texts(css(".stage")) == [stage]
    }

    expect history_lines(tab)[..2] == [
      "Cleo moved “last seen” from Mar 1, 2027, 11:00 AM to Mar 1, 2027, 9:00 AM",
      "Cleo moved “last seen” from Mar 1, 2027, 9:00 AM to Mar 1, 2027, 11:00 AM",
    ]
  })
}

test "those times are by the reader's clock" {
  play(() => {
    resort = open_resort()
    hat = resort.lose("Hat", [resort.spa])
    resort.edit_report(hat, entry => { entry.report.last_seen -= 4h })
    tab = open_blank_tab()
    tab.set_time_zone("America/Jamaica")
    tab.visit("/items/{hat}")
    sign_in_by_form(tab, "Bo", "a-password")
    expect history_lines(tab)[0]
      == "Cleo moved “last seen” from Mar 1, 2027, 3:00 AM to Feb 28, 2027, 11:00 PM"
  })
}

test "a correction's line says that the sweeps were kept, and not what was corrected" {
  play(() => {
    resort = open_resort()
    var entry = entry_for("Hat", [resort.pool, resort.spa])
    entry.report.description = "Mrs Okafor's, straw"
    hat = resort.cleo.send(Server.reports.add(entry))
    resort.sweep(resort.pool)
    spa = resort.ann.send(Server.sweeps.start(resort.spa))
    cleo = resort.cleo.open_tab("/items/{hat}/edit")
    cleo.type("What it looks like", "Straw")
    cleo.click("It's a small correction, so keep the searches so far")
    cleo.click("Save")
    expect history_lines(cleo)[0]
      == "Cleo made a small correction to the name or description, so the sweeps so far were kept"

    ann = resort.ann.open_tab("/")
    for screen in ["/items", "/items/{hat}", "/sweeps/{spa}"] { ann.visit(screen) }
    expect ann.received_text().contains("Straw") and not ann.received_text().contains("Okafor")

    cleo.click("Edit")
    cleo.type("Room", "301")
    cleo.click("Save")
    expect history_lines(cleo)[0] == "Cleo edited the report"
  })
}

test "a dropped place is tried or untried as it was before the rest of that edit" {
  play(() => {
    resort = open_resort()
    hat = resort.lose("Hat", [resort.pool, resort.spa, resort.beach])
    resort.sweep(resort.pool)
    _ = resort.bo.send(Server.sweeps.start(resort.spa))
    wait(1h)
    resort.edit_report(hat, entry => {
      entry.report.name = "Cap"
      entry.report.last_seen = march(1, "09:30")
      entry.report.place_ids = [resort.beach]
    })

    expect history_lines(resort.ann.open_tab("/items/{hat}"))[0].split_text("; ").list() == [
      "Cleo dropped Pool deck, which had been tried",
      "dropped Spa untried",
      "changed what to look for, so every place needed a new search",
      "moved “last seen” from Mar 1, 2027, 8:00 AM to Mar 1, 2027, 9:30 AM",
    ]
  })
}

test "putting the same places in another order, or changing the kind, is just an edit" {
  play(() => {
    resort = open_resort()
    hat = resort.lose("Hat", [resort.pool, resort.spa])
    resort.edit_report(hat, is_correction: each(true, false), entry => {
      entry.report.place_ids.reverse()
      entry.report.kind = :clothing
    })

    expect history_lines(resort.ann.open_tab("/items/{hat}"))[0] == "Cleo edited the report"
  })
}

test "while a find waits at the desk, earlier sweeps are still tries, but the finder's isn't one" {
  play(() => {
    resort = open_resort()
    gym = add_place(resort.cleo, "Gym")
    hat = resort.lose("Hat", [resort.pool, resort.spa, resort.beach, gym])
    resort.sweep(resort.pool)
    spa = resort.bo.send(Server.sweeps.start(resort.spa))
    resort.bo.send(Server.finds.report(hat, resort.spa, ""))
    resort.bo.send(Server.sweeps.finish(spa, ""))
    resort.edit_report(hat, entry => { entry.report.place_ids = [gym] })
    expect history_lines(resort.ann.open_tab("/items/{hat}"))[0]
      == "Cleo dropped Pool deck, which had been tried; dropped Spa untried; dropped Beach untried"
  })
}
