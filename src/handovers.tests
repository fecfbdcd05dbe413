import calls
import tasks
import test_tabs { BrowserTab, css }
import server/scenarios { becomes_true, kill, start, wait }
import ./decisions
import ./finds
import ./main { play }
import ./people
import ./scenes/clock { wait_until }
import ./scenes/resort { held_sweep }
import ./scenes/screens { settled, to_find }
import ./scenes/shift_change { ann_in_the_spa, hat, ring, Shift }
import ./scenes/staff { id_of, inviting, rename }

with scenarios, test_tabs

test "a handover takes effect at once, and the two searchers' work counts as one search" {
  play(() => {
    shift = ann_in_the_spa()
    (resort, id) = (shift.resort, shift.id)
    wait_until("09:20")
    resort.ann.send(shift.handing_to("Bo", "Lockers are done"))
    expect resort.searchers() == ["Bo in Spa"] and resort.exhausted().is_empty()
    expect held_sweep(resort.ann) is none and held_sweep(resort.bo) == id
    for call in [Server.sweeps.finish(id, ""), Server.sweeps.leave(id), shift.handing_to("Cy")] {
      expect resort.ann.send(call) fails e and e.message == "That isn't your sweep."
    }

    _ = resort.lose("Key", [resort.pool])
    _ = resort.ann.send(Server.sweeps.start(resort.pool))
    resort.bo.send(Server.sweeps.finish(id, ""))
    expect resort.exhausted() == [hat, ring]
    for number in [hat, ring] {
      expect shift.cy.open_tab("/items/{number}").texts(css(".history p")) == [
        "Bo finished a sweep of Spa",
        "It wasn't there.",
        "Ann handed a sweep of Spa to Bo",
        "“Lockers are done”",
        "Cleo took the report",
      ]
    }
  })
}

test "the colleague's list says who handed it over last, with their note" {
  play(() => {
    shift = ann_in_the_spa()
    wait_until("09:20")
    shift.resort.ann.send(shift.handing_to("Bo", "Lockers are done"))
    wait_until("09:25")
    bo = shift.resort.bo.open_tab("/items")
    bo.click("My list")
    expect to_find(bo) == ["Hat", "Ring"]
    expect bo.texts(css("hgroup p")) == ["Handed to Bo by Ann 5 minutes ago"]
    expect bo.texts(css(".handover-note")) == ["Ann: “Lockers are done”"]

    shift.resort.bo.send(shift.handing_to("Cy", " "))
    cy = shift.cy.open_tab("/sweeps/{shift.id}")
    expect cy.has_text(css("hgroup p"), "Handed to Cy by Bo")
      and cy.count(css(".handover-note")) == 0
  })
}

test "the board times a sweep from its handover, and a clerk can still take it back" {
  play(() => {
    shift = ann_in_the_spa()
    resort = shift.resort
    wait_until("09:45")
    _ = resort.lose("Key", [resort.pool])
    pool = shift.cy.send(Server.sweeps.start(resort.pool))
    wait_until("09:50")
    resort.ann.send(shift.handing_to("Bo"))
    wait_until("10:30")
    cleo = resort.cleo.open_tab("/")
    expect cleo.texts(css(".underway small:not(.counts)"))
      == ["Cy, started 45 minutes ago", "Bo, took over 40 minutes ago"]
    expect not cleo.is_visible("Running long")

    shift.cy.send(Server.sweeps.finish(pool, ""))
    wait_until("10:49")
    expect not cleo.is_visible("Running long")
    wait_until("10:51")
    expect cleo.is_visible("Running long")
    for target in ["Spa", "Take back", "Take it back"] { cleo.click(target) }
    expect resort.open_searches() == [("Spa", 2)]
    for number in [hat, ring] {
      expect resort.history(number) == [
        "Bo's sweep of Spa wasn't finished",
        "Ann handed a sweep of Spa to Bo",
        "Cleo took the report",
      ]
    }
  })
}

test "a handover adds nothing to the list, and doesn't make the sweep begin any later" {
  play(() => {
    shift = ann_in_the_spa()
    resort = shift.resort
    wait_until("09:10")
    key = resort.lose("Key", [resort.spa])
    resort.edit_report(hat, entry => { entry.report.last_seen = Clock.now() - 5m })

    resort.ann.send(shift.handing_to("Bo"))
    resort.bo.send(Server.sweeps.finish(shift.id, ""))
    expect resort.exhausted() == [ring] and resort.open_searches() == [("Spa", 2)]
    expect resort.history(key) == ["Cleo took the report"]
  })
}

test "a find stays in its finder's name and can't be undone, though the colleague can undo theirs" {
  play(() => {
    shift = ann_in_the_spa()
    resort = shift.resort
    wait_until("09:10")
    resort.ann.send(Server.finds.report(ring, resort.spa, ""))
    wait_until("09:11")
    resort.ann.send(shift.handing_to("Bo"))
    for who in [copy resort.ann, copy resort.bo] {
      expect who.send(Server.finds.undo(ring)) fails e and e.kind is :forbidden
      expect not who.open_tab("/sweeps/{shift.id}").is_visible("Undo finding Ring")
    }

    expect resort.cleo.open_tab("/desk").screen().contains("Found by Ann in Spa")
    bo = resort.bo.open_tab("/sweeps/{shift.id}")
    expect to_find(bo) == ["Hat"] and settled(bo) == ["Ring", "Found here"]
    for button in ["Found Hat", "Report found", "Undo finding Hat", "Finish sweep"] {
      bo.click(button)
    }

    expect resort.exhausted() == [hat]
    expect resort.history(ring) == [
      "Bo finished a sweep of Spa",
      "Ann handed a sweep of Spa to Bo",
      "Ann found it in Spa",
      "Cleo took the report",
    ]
  })
}

test "getting the sweep back doesn't let its finder undo a find, but a clerk can still turn it down" {
  play(() => {
    shift = ann_in_the_spa()
    resort = shift.resort
    resort.ann.send(Server.finds.report(ring, resort.spa, ""))
    resort.ann.send(shift.handing_to("Bo"))
    resort.bo.send(shift.handing_to("Ann"))
    expect resort.ann.send(Server.finds.undo(ring)) fails e and e.kind is :forbidden

    resort.cleo.send(Server.decisions.reject_find(resort.seen(ring)))
    resort.ann.send(Server.sweeps.finish(shift.id, ""))
    expect resort.exhausted() == [hat] and resort.open_searches() == [("Spa", 1)]
  })
}

test "a history has each handover in order, through a restart and whoever is renamed" {
  play(() => {
    shift = ann_in_the_spa()
    resort = shift.resort
    resort.ann.send(shift.handing_to("Bo"))
    resort.bo.send(shift.handing_to("Cy", "Just the sauna left"))
    shift.cy.send(shift.handing_to("Ann"))
    kill()
    start([])
    resort.ann.send(Server.sweeps.finish(shift.id, ""))
    expect resort.exhausted() == [hat, ring]

    lines: List<Text> = [
      "Ann finished a sweep of Spa",
      "Cy handed a sweep of Spa to Ann",
      "Bo handed a sweep of Spa to Cy: Just the sauna left",
      "Ann handed a sweep of Spa to Bo",
      "Cleo took the report",
    ]
    expect resort.history(hat) == lines and resort.history(ring) == lines
    rename(resort.bo, "Robert")
    resort.edit_place(resort.spa, it => { it.name = "Baths" })
    expect resort.history(hat) == lines and resort.history(ring) == lines
  })
}

test "if the colleague leaves the sweep, none of it counts, and the history says that it was theirs" {
  play(() => {
    shift = ann_in_the_spa()
    shift.resort.ann.send(shift.handing_to("Bo"))
    so_far = shift.resort.history(hat)
    expect so_far == ["Ann handed a sweep of Spa to Bo", "Cleo took the report"]
    shift.resort.bo.send(Server.sweeps.leave(shift.id, "Called away"))
    expect shift.resort.open_searches() == [("Spa", 2)]
    expect shift.resort.history(hat)[0] == "Bo's sweep of Spa wasn't finished: Called away"
    expect shift.resort.history(hat)[1..] == so_far
  })
}

test "a handover and its lines are saved together and just once, whatever crashes" {
  play(() => {
    shift = ann_in_the_spa()
    (same_call, handing) =
      (shift.resort.ann.with_header("idempotency-key", "spa"), shift.handing_to("Bo"))
    _ = simulate(() => same_call.post_call(handing))
    expect (shift.resort.searchers() == ["Bo in Spa"]) == (shift.resort.history(hat).size == 2)

    same_call.send(handing)
    expect shift.resort.history(hat) == ["Ann handed a sweep of Spa to Bo", "Cleo took the report"]
  })
}

test "only its searcher hands a sweep over, to a colleague, and with a note that fits" {
  play(() => {
    shift = ann_in_the_spa()
    resort = shift.resort
    resort.cleo.send(inviting("Dee"))
    resort.cleo.send(Server.people.set_disabled(id_of(resort.cleo, "Cy"), true))
    to_nobody = Server.handovers.make(shift.id, "nobody", "")
    for call in ["Ann", "Cy", "Dee"].map(name => shift.handing_to(name)) + [to_nobody] {
      expect resort.ann.send(call) fails e
        and e.message == "Choose someone else who has joined and isn't disabled."
    }

    too_long = "\{\"id\":\"{shift.id}\",\"colleague_id\":\"{id_of(resort.cleo, "Bo")}\",\"note\":\"{"é".repeat(501)}\"}"
    reply = resort.ann.post("/_calls/handovers/make", too_long)
    expect reply.status() == 400 and reply.contains("Keep this to 500 characters.")
    for other in [copy resort.bo, copy resort.cleo] {
      for name in ["Ann", "Bo", "Cleo"] {
        expect other.send(shift.handing_to(name)) fails e and e.kind is :forbidden
      }
    }

    expect resort.searchers() == ["Ann in Spa"]
    for number in [hat, ring] { expect resort.history(number) == ["Cleo took the report"] }
    resort.ann.send(shift.handing_to("Cleo", "é".repeat(500)))
    expect resort.searchers() == ["Cleo in Spa"]
  })
}

test "a sweep that has ended can't be handed over" {
  play(() => {
    shift = ann_in_the_spa()
    (ann, cleo, id) = (shift.resort.ann, shift.resort.cleo, shift.id)
    (who, ending, why) = each(
      (ann, Server.sweeps.finish(id, ""), "That sweep has already been finished."),
      (ann, Server.sweeps.leave(id), "That sweep has already been left unfinished."),
      (
        cleo,
        Server.sweeps.take_back(id),
        "A clerk has taken that place back, so the sweep can't count.",
      ),
    )
    who.send(ending)
    expect ann.send(shift.handing_to("Bo")) fails e and e.message == why
  })
}

test "a colleague who is searching somewhere else can't be handed a second place" {
  play(() => {
    shift = ann_in_the_spa()
    resort = shift.resort
    _ = resort.lose("Key", [resort.pool])
    pool = resort.bo.send(Server.sweeps.start(resort.pool))
    expect resort.ann.send(shift.handing_to("Bo")) fails e
      and e.message == "Bo is already searching Pool deck."

    resort.bo.send(Server.sweeps.leave(pool))
    resort.ann.send(shift.handing_to("Bo"))
    expect resort.bo.send(Server.sweeps.start(resort.pool)) fails e
      and e.message.starts_with("You're already searching Spa.")
    expect shift.cy.send(Server.sweeps.start(resort.spa)) fails e
      and e.message == "Bo is already searching Spa."
  })
}

test "disabling someone only frees a place that they hold now" {
  play(() => {
    shift = ann_in_the_spa()
    cleo = shift.resort.cleo
    shift.resort.ann.send(shift.handing_to("Bo"))
    cleo.send(Server.people.set_disabled(id_of(cleo, "Ann"), true))
    expect shift.resort.searchers() == ["Bo in Spa"]
    cleo.send(Server.people.set_disabled(id_of(cleo, "Bo"), true))
    expect shift.resort.searchers().is_empty() and shift.resort.open_searches() == [("Spa", 2)]
  })
}

test "a name stays with someone who was only ever handed a sweep under it" {
  play(() => {
    shift = ann_in_the_spa()
    shift.resort.ann.send(shift.handing_to("Bo"))
    rename(shift.resort.bo, "Robert")
    expect rename(shift.cy, "Bo") fails e and e.kind is :invalid
  })
}

test "if the place is taken back or the colleague disabled as it's handed over, nobody is left holding it" {
  play(() => {
    shift = ann_in_the_spa()
    (resort, is_taken_back) = (shift.resort, each(true, false))
    disabling = Server.people.set_disabled(id_of(resort.cleo, "Bo"), true)
    attempts = [
      resort.ann.new_call(shift.handing_to("Bo")),
      resort.cleo.new_call(
        if is_taken_back { Server.sweeps.take_back(shift.id) } else { disabling }
      ),
    ]
    simulate(only: [], () => {
      accepted = tasks.map_index(2, i => attempts[i].send().status() == 200)
      expect accepted[1] and resort.exhausted().is_empty()
      if is_taken_back { expect held_sweep(resort.bo) is none }
      if is_taken_back or accepted[0] {
        expect resort.searchers().is_empty() and resort.open_searches() == [("Spa", 2)]
      } else {
        expect resort.searchers() == ["Ann in Spa"]
      }
    })
  })
}

test "of two handovers to one colleague and their own claim, all at once, just one is accepted" {
  play(() => {
    shift = ann_in_the_spa()
    resort = shift.resort
    _ = resort.lose("Key", [resort.pool, resort.beach])
    pool = shift.cy.send(Server.sweeps.start(resort.pool))
    attempts = [
      resort.ann.new_call(shift.handing_to("Bo")),
      shift.cy.new_call(Server.handovers.make(pool, id_of(resort.cleo, "Bo"), "")),
      resort.bo.new_call(Server.sweeps.start(resort.beach)),
    ]
    simulate(only: [], () => {
      expect tasks.map_index(3, i => attempts[i].send().status()).sorted() == [200, 400, 400]
      expect resort.searchers().count(it => it.starts_with("Bo ")) == 1
    })
  })
}

// Opens Ann's list, and fills in the form that hands it to Bo.
fn about_to_hand_over(shift: Shift, note: Str = "Lockers are done") -> BrowserTab {
  tab = shift.resort.ann.open_tab("/sweeps/{shift.id}")
  tab.click("Hand over")
  tab.type("Colleague", "Bo")
  tab.type("A note for them, if you have one", note)
  tab
}

test "a searcher hands over from their list, just once whatever the network does" {
  play(() => {
    shift = ann_in_the_spa()
    ann = about_to_hand_over(shift)
    ann.set_network(
      each(:ok, :lost_request(1), :lost_reply(1), :repeat(5s)),
      only: "handovers/make",
    )
    ann.click("Hand it over")
    expect becomes_true(45s, () => ann.is_visible("You've handed over Spa."))
    wait(45s)
    expect ann.address() == "/" and not ann.is_visible("My list")
    expect shift.resort.history(hat)
      == ["Ann handed a sweep of Spa to Bo: Lockers are done", "Cleo took the report"]

    ann.visit("/sweeps/{shift.id}")
    expect ann.texts(css("main button")) == ["Log a thing"]
  })
}

test "the picker has just the names of the others who have joined and aren't disabled" {
  play(() => {
    shift = ann_in_the_spa()
    (ann, cleo) = (shift.resort.ann, shift.resort.cleo)
    cleo.send(inviting("Dee"))
    cleo.send(Server.people.set_disabled(id_of(cleo, "Cy"), true))
    tab = about_to_hand_over(shift)
    expect tab.texts(css("option")) == ["Choose a colleague", "Bo", "Cleo", "Manager"]
    expect not ann.post_call(Server.handovers.colleagues()).contains("@")
  })
}

test "a handover that's refused says why, and keeps the note" {
  play(() => {
    shift = ann_in_the_spa()
    resort = shift.resort
    _ = resort.lose("Key", [resort.pool])
    ann = about_to_hand_over(shift, note: "a".repeat(501))
    ann.click("Hand it over")
    expect ann.is_visible("Keep this to 500 characters.")

    ann.type("A note for them, if you have one", "Lockers are done")
    _ = resort.bo.send(Server.sweeps.start(resort.pool))
    ann.click("Hand it over")
    expect ann.is_visible("Bo is already searching Pool deck.")

    resort.cleo.send(Server.sweeps.take_back(shift.id))
    wait(15s)
    ann.click("Hand it over")
    expect ann.is_visible("A clerk has taken that place back, so the sweep can't count.")
    expect ann.value("A note for them, if you have one") == "Lockers are done"
    ann.click("Cancel")
    expect not ann.is_visible("Hand over")
  })
}

fn notices(tab: BrowserTab) -> Int { tab.count(css(".toast")) }

test "only the colleague gets a notice, and just once, on whichever screen they have open" {
  play(() => {
    shift = ann_in_the_spa()
    resort = shift.resort
    address: Text = each("/", "/shelf", "/sweeps/{shift.id}")
    (ann, bo, cy) = (resort.ann.open_tab("/"), resort.bo.open_tab(address), shift.cy.open_tab("/"))
    resort.ann.send(shift.handing_to("Bo"))
    expect becomes_true(15s, () => bo.is_visible("Ann handed you a sweep of Spa."))
    expect notices(bo) == 1 and notices(ann) == 0 and notices(cy) == 0

    wait(30s)
    bo.click("My list")
    resort.edit_place(resort.spa, it => { it.name = "Baths" })
    expect becomes_true(15s, () => bo.texts(css("h1")) == ["Baths"])
    expect notices(bo) == 0 and to_find(bo) == ["Hat", "Ring"]
  })
}

test "a colleague who was away gets the notice when they're back, even for a sweep that they had" {
  play(() => {
    shift = ann_in_the_spa()
    resort = shift.resort
    resort.ann.send(shift.handing_to("Bo"))
    wait(10m)
    bo = resort.bo.open_tab("/")
    notice = "Ann handed you a sweep of Spa."
    expect bo.is_visible(notice)

    bo.set_network(:offline)
    resort.bo.send(shift.handing_to("Ann"))
    resort.ann.send(shift.handing_to("Bo"))
    wait(15s)
    expect not bo.is_visible(notice)
    bo.set_network(:ok)
    expect becomes_true(45s, () => bo.is_visible(notice))
    bo.click("Open it")
    expect to_find(bo) == ["Hat", "Ring"]
  })
}
