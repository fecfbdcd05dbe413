import tasks
import test_tabs { css }
import server/scenarios { becomes_true, wait }
import ./board
import ./decisions
import ./desk
import ./finds
import ./items
import ./main { play }
import ./scenes/clock { march }
import ./scenes/resort { add_place }
import ./scenes/screens { suggested, take_off }
import ./scenes/sun_hat { at_noon, fill_shelf, lose_sun_hat, try_both }
import ./shelf
import ./things

with scenarios, test_tabs

test "a clerk who records a report is shown the thing at once, and an attendant never is" {
  play(() => {
    resort = at_noon()
    tab = resort.cleo.open_tab("/report")
    tab.type("Item", "Straw sun hat")
    tab.type("Kind", "Clothing")
    tab.type("Last seen", "2027-03-10T09:00")
    for place in ["Pool deck", "Spa"] { tab.click(place) }
    tab.type("Owner", "Mr Lind")
    tab.click("Start the search")
    expect suggested(tab) == ["H1 Hat"]
    expect tab.texts(css(".suggestions .chips li")) == ["Same kind", "Similar name", "Likely place"]
    tab.click("H1 Hat")
    expect suggested(tab) == ["#1 Straw sun hat"]

    ranked = resort.ann.send(Server.board.current()).ranked
    expect ranked.map(it => "{it.place.name} {it.searches}") == ["Pool deck 1", "Spa 1"]
    expect suggested(resort.ann.open_tab(each("/items/1", "/shelf/1"))).is_empty()
    expect resort.ann.send(Server.items.one(1)).suggestions.is_empty()
    expect resort.ann.send(Server.shelf.one(1)).suggestions.is_empty()
  })
}

test "a thing needs two signs, and those with three come first, and then the latest found" {
  play(() => {
    resort = at_noon(with_hat: false)
    fill_shelf(resort)
    tab = resort.cleo.open_tab("/items/{lose_sun_hat(resort)}")
    expect suggested(tab) == ["H3 Sun-hat", "H1 Blue HAT", "H2 Scarf"]
    expect List.filled_by(6, i => resort.numbers_for(i + 1).size) == [1, 1, 1, 0, 0, 0]

    _ = resort.hand_in("Sun cream", :medicine, resort.pool, march(10, "10:00"))
    expect resort.tags_for(1) == [3, 1, 2, 7]
  })
}

test "among reports, those with three signs come first, and then the oldest" {
  play(() => {
    resort = at_noon()
    for name in ["Scarf", "Red hat", "Glove", "Blue hat"] { _ = lose_sun_hat(resort, name) }
    expect resort.numbers_for(1) == [2, 4, 1, 3]
  })
}

test "nothing is suggested for an item that's found or withdrawn, or from off the shelf" {
  play(() => {
    resort = at_noon()
    for _ in 1..=3 { _ = lose_sun_hat(resort) }
    resort.ann.send(Server.finds.report(1, resort.spa, ""))
    resort.close(2, :withdrawn)
    expect resort.numbers_for(1) == [3] and resort.tags_for(each(1, 2)).is_empty()

    resort.take_off(1, :given_back, "Mrs Okafor, room 214")
    expect resort.numbers_for(1).is_empty() and resort.tags_for(lose_sun_hat(resort)).is_empty()
    resort.cleo.send(Server.things.put_back(resort.seen_thing(1)))
    expect resort.tags_for(4) == [1]
  })
}

test "a report gets suggestions up to 30 days after it was last closed as not found" {
  play(() => {
    var resort = at_noon(with_hat: false)
    hat = lose_sun_hat(resort)
    try_both(resort)
    _ = resort.give_up(hat)
    wait(1h)
    resort.cleo.send(Server.decisions.reopen(resort.seen(hat)))
    closed_at = resort.give_up(hat)

    resort = resort.a_month_later()
    for after in [-1m, 720h, 720h + 1ms, 720h + 1m] {
      _ = resort.hand_in(found_at: closed_at + after)
    }

    expect resort.tags_for(hat) == [2, 1]
    expect resort.numbers_for(2) == [hat] and resort.numbers_for(3).is_empty()
  })
}

const check_the_shelf = "Something on the shelf may be it. Match that or rule it out first."

test "a report isn't closed as not found until each suggestion is ruled out, even one not yet shown" {
  play(() => {
    resort = at_noon()
    hat = lose_sun_hat(resort)
    try_both(resort)
    tab = resort.cleo.open_tab("/desk")
    expect tab.texts(css("nav .waiting")) == ["1"]
    expect tab.texts(css(".suggested strong, .exhausted strong, .exhausted .warning"))
      == ["Straw sun hat", "Straw sun hat", "Check the shelf first, since it may be there."]
    tab.click("Close Straw sun hat as not found")
    expect tab.is_visible(check_the_shelf)

    tab.click("See suggestions for Straw sun hat")
    tab.set_network(:late_request(2s))
    tab.click("Rule out all")
    _ = resort.hand_in(found_at: march(10, "10:00"))
    expect resort.tags_for(hat) == [1, 2]
    wait(15s)
    expect suggested(tab) == ["H2 Hat"]
    expect resort.give_up(hat) fails e and e.message == check_the_shelf

    tab.set_network(:ok)
    tab.click("Rule out all")
    tab.click("Close Straw sun hat as not found")
    expect tab.texts(css(".stage")) == ["Not found"] and tab.count(css("nav .waiting")) == 0
  })
}

test "a thing isn't disposed of while it has a suggestion, though it can be given back" {
  play(() => {
    resort = at_noon()
    hat = lose_sun_hat(resort)
    resort.rule_out(hat, 1)
    resort.reword(hat, is_correction: false)
    tab = resort.cleo.open_tab("/shelf/1")
    take_off(tab, "It was disposed of")
    expect tab.is_visible("It may have been reported missing. Match it or rule that out first.")
    resort.take_off(1, each(:given_back, :mistake))
    resort.cleo.send(Server.things.put_back(resort.seen_thing(1)))
    resort.rule_out(hat, 1)
    resort.take_off(1, :disposed_of)
  })
}

test "the clerk is told of a new suggestion, and a closed report's can be ruled out" {
  play(() => {
    resort = at_noon(with_hat: false)
    hat = lose_sun_hat(resort)
    try_both(resort)
    _ = resort.give_up(hat)
    _ = lose_sun_hat(resort, "Scarf")
    tab = resort.cleo.open_tab("/desk")
    _ = resort.hand_in("Hat", :other)
    expect becomes_true(15s, () => tab.texts(css("nav .waiting")) == ["1"])
    expect tab.is_visible("The shelf has a suggestion for Straw sun hat.")
      and tab.count(css(".toast")) == 1
    expect becomes_true(15s, () => tab.texts(css(".suggested .stage")) == ["Not found"])
    expect resort.ann.send(Server.desk.alerts()).is_empty()

    resort.rule_out(hat, 1)
    expect becomes_true(15s, () => tab.count(css(".suggested, nav .waiting")) == 0)
    resort.edit_thing(1, it => { it.kind = :clothing })
    expect becomes_true(15s, () => tab.is_visible("The shelf has a suggestion for 2 reports."))
    expect becomes_true(
      15s,
      () => tab.texts(css(".suggested strong")) == ["Straw sun hat", "Scarf"],
    )
  })
}

test "if a thing is logged as its report is closed, the desk lists the report either way" {
  play(() => {
    resort = at_noon(with_hat: false)
    hat = lose_sun_hat(resort)
    try_both(resort)
    closing = Server.decisions.close(resort.seen(hat), :not_found)
    simulate(only: [], () => {
      _ = tasks.map_index(2, i => {
        if i == 0 {
          _ = resort.hand_in()
        } else {
          expect resort.cleo.post_call(closing).status() is 200 | 400
        }
      })

      expect resort.cleo.send(Server.desk.current()).suggested.map(it => it.number) == [hat]
    })
  })
}

test "a shawl of ipek is suggested for a scarf of İpek, so neither is given up" {
  play(() => {
    resort = at_noon(with_hat: false)
    gym = add_place(resort.cleo, "Gym")
    scarf = resort.lose("İpek eşarp", [gym], kind: :clothing)
    shawl = resort.hand_in("Mavi ipek şal")
    resort.sweep(gym)

    tab = resort.cleo.open_tab("/items/{scarf}")
    expect suggested(tab) == ["H1 Mavi ipek şal"]
    expect tab.texts(css(".suggestions .chips li")) == ["Same kind", "Similar name"]
    expect resort.give_up(scarf) fails e and e.message == check_the_shelf
    expect resort.take_off(shawl, :disposed_of) fails e and e.kind is :invalid
  })
}
