import test_tabs { css }
import server/scenarios
import ./finds
import ./item { Owner }
import ./main { play }
import ./reports
import ./scenes/resort { entry_for, open_resort }
import ./scenes/screens { names, search, tags }

with scenarios, test_tabs

test "the table shows each item's progress, and can be sorted and filtered" {
  play(() => {
    resort = open_resort()
    tab = resort.cleo.open_tab("/items")
    expect tab.is_visible("Nothing has been reported missing.")
    _ = resort.lose("hat", [resort.pool, resort.spa, resort.beach])
    _ = resort.lose("Key", [resort.pool])
    book = resort.lose("Book", [resort.spa])
    resort.sweep(resort.pool)
    resort.bo.send(Server.finds.report(book, resort.beach, ""))

    tab.reload()
    expect names(tab) == ["Book", "Key", "hat"]
    expect tab.texts(css("tbody .stage")) == ["Found", "Every place tried", "Searching"]
    expect tab.texts(css("tbody .tried")) == ["0 of 1", "1 of 1", "1 of 3"]
    tab.visit("/items?sort=name")
    expect names(tab) == ["Book", "hat", "Key"]
    tab.visit("/items?filter=stage:searching,stage:exhausted&sort=stage")
    expect names(tab) == ["hat", "Key"]
  })
}

test "anyone can search by name or tag, but only a clerk by owner" {
  play(() => {
    resort = open_resort()
    for name in ["Straw hat", "Café key"] { _ = resort.lose(name, [resort.pool]) }
    (cleo, ann) = (resort.cleo.open_tab("/items"), resort.ann.open_tab("/items"))
    expect search(ann, "KEY cafe") == ["Café key"] and search(ann, "#1") == ["Straw hat"]
    expect search(cleo, "okafor hat") == ["Straw hat"]
      and cleo.has_text(css("tbody"), "Mrs Okafor · 214")
    expect search(ann, each("okafor", "214")).is_empty()
  })
}

test "the second page starts where the first one ends" {
  play(() => {
    resort = open_resort()
    for n in 1..=27 { _ = resort.lose("Sock {n}", [resort.pool]) }
    tab = resort.ann.open_tab("/items")
    expect names(tab).size == 25 and names(tab).last() == "Sock 3"
    tab.visit("/items?page=2")
    expect names(tab) == ["Sock 2", "Sock 1"]
  })
}

test "the table sorts by owner and by when things were last seen" {
  play(() => {
    resort = open_resort()
    for (name, owner, ago) in [("Hat", "moss", 1h), ("Key", "Zhou", 3h), ("Book", "Lind", 2h)] {
      var entry = entry_for(name, [resort.pool])
      entry.owner = Owner { name: owner }
      entry.report.last_seen = Clock.now() - ago
      _ = resort.cleo.send(Server.reports.add(entry))
    }

    resort.bo.send(Server.finds.report(1, resort.pool, ""))
    tab = resort.cleo.open_tab("/items?sort=owner")
    expect names(tab) == ["Book", "Hat", "Key"]
    expect tab.texts(css("tbody .tried")) == ["0 of 1", "1 of 1", "0 of 1"]
    tab.visit("/items?sort=-last_seen")
    expect names(tab) == ["Hat", "Book", "Key"]
    expect tab.has_text(css("tbody tr:last-child"), "Mar 1, 2027, 6:00")
  })
}

test "searching for a tag finds that item, and not the later ones whose tags begin with it" {
  play(() => {
    resort = open_resort()
    for n in 1..=12 { _ = resort.lose("Sock {n}", [resort.pool]) }
    expect search(resort.cleo.open_tab("/items"), "#1") == ["Sock 1"]
  })
}

test "a tag matches its own item and no other" (number: u16, tag: u16) {
  item = summaries.ItemSummary {
    number,
    name: "Shirt",
    kind: :clothing,
    description: "Has #70000 on the back",
    is_urgent: false,
    last_seen: Moment.epoch(),
    reported_at: Moment.epoch(),
    stage: :searching,
  }

  shirt = Listing { item, tried: 0, likely: 1, owner: "", room: "" }
  other = each(Int(tag), Int(number) / 10, Int(number) * 10)
  expect has_words(shirt, ["#{number}", "shirt"]) and has_words(shirt, ["#70000"])
  expect has_words(shirt, ["#{other}"]) == (other == number or "70000".starts_with("{other}"))
}

test "plain digits match any part of a tag, but with a # they match it whole" {
  play(() => {
    resort = open_resort()
    for _ in 1..=12 { _ = resort.lose("Sock", [resort.pool]) }
    tab = resort.ann.open_tab("/items")
    _ = search(tab, "2")
    expect tags(tab) == ["#12", "#2"]
    _ = search(tab, "#2")
    expect tags(tab) == ["#2"]
  })
}
