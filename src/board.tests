import calls
import test_tabs { BrowserTab, css }
import server/scenarios { becomes_true, wait }
import ./decisions
import ./main { play }
import ./places
import ./scenes/resort { open_resort }
import ./scenes/staff { signed_in }
import ./sweeps

with scenarios, test_tabs

fn order(tab: BrowserTab) -> List<Text> { tab.texts(css(".ranking h2")) }

fn counts(tab: BrowserTab) -> List<Text> { tab.texts(css(".ranking .searches")) }

test "places are ranked by their open searches, which a sweep uses up" {
  play(() => {
    resort = open_resort()
    _ = resort.lose("Hat", [resort.beach, resort.spa], is_urgent: true)
    _ = resort.lose("Key", [resort.pool, resort.spa])
    _ = resort.lose("Book", [resort.pool, resort.spa])
    tab = resort.bo.open_tab("/")
    expect order(tab) == ["Spa", "Pool deck", "Beach"]
    expect counts(tab) == ["3 searches", "2 searches", "1 search"]
    expect tab.count(css(".last-hope")) == 0

    resort.sweep(resort.spa)
    _ = resort.lose("Doll", [resort.spa, resort.pool])
    expect becomes_true(15s, () => counts(tab) == ["3 searches", "1 search", "1 search"])
    expect order(tab) == ["Pool deck", "Beach", "Spa"]
    expect tab.texts(css(".ranking .chips li")) == ["Key", "Book", "Doll", "Hat Urgent", "Doll"]
    expect tab.texts(css(".last-hope"))
      == ["The last place to try for 2 items", "The last place to try for 1 item"]
  })
}

test "a tie goes to the urgent item, then to the oldest report, and then by name" {
  play(() => {
    resort = open_resort()
    _ = resort.lose("Hat", [resort.spa, resort.pool])
    _ = resort.lose("Key", [resort.beach])
    tab = resort.bo.open_tab("/")
    expect order(tab) == ["Pool deck", "Spa", "Beach"]

    _ = resort.lose("Book", [resort.spa, resort.pool])
    _ = resort.lose("Inhaler", [resort.beach], is_urgent: true)
    tab.reload()
    expect order(tab) == ["Beach", "Pool deck", "Spa"]
  })
}

test "a claimed place leaves the ranking, and shows what its sweep won't cover" {
  play(() => {
    resort = open_resort()
    for name in ["Hat", "Key"] { _ = resort.lose(name, [resort.pool, resort.spa]) }
    _ = resort.ann.send(Server.sweeps.start(resort.pool))
    _ = resort.lose("Book", [resort.pool])
    (ann, bo) = (resort.ann.open_tab("/"), resort.bo.open_tab("/"))
    expect order(bo) == ["Spa"] and bo.texts(css(".clear li")) == ["Beach"]
    expect bo.texts(css(".underway .counts")) == ["2 on the list, 1 for the next sweep"]
    expect bo.is_visible("Claim Spa") and not bo.is_visible("Open my list")
    expect ann.is_visible("You're searching Pool deck") and ann.is_visible("2 items to look for")
    expect not ann.is_visible("Claim Spa") and not bo.is_visible("My list")
    ann.click("My list")
    expect ann.texts(css(".to-find strong")) == ["Hat", "Key"]
  })
}

test "of two people who both see a place as free, the second is told who has it" {
  play(() => {
    resort = open_resort()
    _ = resort.lose("Hat", [resort.pool])
    (ann, bo) = (resort.ann.open_tab("/"), resort.bo.open_tab("/"))
    bo.set_network(:late_request(2s))
    bo.click("Claim Pool deck")
    ann.click("Claim Pool deck")
    expect becomes_true(10s, () => bo.is_visible("Ann is already searching Pool deck."))
    expect ann.address().starts_with("/sweeps/") and bo.address() == "/"
  })
}

test "a long list is cut short, but counted in full, and keeps its urgent items in view" {
  play(() => {
    resort = open_resort()
    for n in 1..=8 {
      _ = resort.lose("Sock {n}", [resort.pool], is_urgent: n == 8)
    }

    tab = resort.ann.open_tab("/")
    expect counts(tab) == ["8 searches"]
    expect tab.texts(css(".ranking .chips li"))
      == ["Sock 8 Urgent", "Sock 1", "Sock 2", "Sock 3", "Sock 4", "Sock 5", "2 more"]
  })
}

test "a retired place stays on the board only while an item needs it" {
  play(() => {
    expect signed_in("admin").open_tab("/").is_visible("Add places")
    resort = open_resort()
    _ = resort.lose("Hat", [resort.spa])
    resort.cleo.send(Server.places.set_retired(resort.spa, true))
    expect order(resort.ann.open_tab("/")) == ["Spa"]
    resort.sweep(resort.spa)
    tab = resort.bo.open_tab("/")
    expect tab.is_visible("No place is waiting for a sweep.")
    expect tab.texts(css(".clear li")) == ["Beach", "Pool deck"]
  })
}

test "a place was last swept when its newest finished sweep ended" {
  play(() => {
    resort = open_resort()
    for name in ["Hat", "Key"] {
      _ = resort.lose(name, [resort.pool])
      resort.sweep(resort.pool)
      wait(20m)
    }

    _ = resort.lose("Book", [resort.pool])
    resort.bo.send(Server.sweeps.leave(resort.bo.send(Server.sweeps.start(resort.pool))))
    expect resort.ann.open_tab("/").texts(css(".last-swept")) == ["Last swept 20 minutes ago"]
  })
}

test "a sweep's count leaves out an item that has been taken off its list" {
  play(() => {
    resort = open_resort()
    for name in ["Hat", "Key"] { _ = resort.lose(name, [resort.pool]) }
    _ = resort.bo.send(Server.sweeps.start(resort.pool))
    resort.cleo.send(Server.decisions.look_again(resort.seen(1), none))
    expect resort.ann.open_tab("/").texts(css(".underway .counts"))
      == ["1 on the list, 1 for the next sweep"]
  })
}
