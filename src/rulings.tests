import test_tabs { BrowserTab, css }
import server/scenarios { becomes_true, wait }
import ./finds
import ./items
import ./main { play }
import ./scenes/screens { suggested }
import ./scenes/sun_hat { at_noon, lose_sun_hat }
import ./shelf
import ./things { NewThing }

with scenarios

test "ruling out touches just the pairs that were chosen, and goes in both histories" {
  play(() => {
    resort = at_noon()
    for _ in 1..=2 { _ = (resort.hand_in(), lose_sun_hat(resort)) }
    resort.cleo.send(resort.ruling_out([1], [3, 1]))
    expect resort.tags_for(1) == [2] and resort.tags_for(2) == [3, 2, 1]
    expect resort.latest_line(1) == "Cleo ruled out H3, H1"
    expect resort.thing_history(each(1, 3))[0] == "Cleo ruled it out for #1"

    resort.cleo.send(resort.ruling_out([1, 2], [2]))
    expect resort.numbers_for(2).is_empty() and resort.latest_line(2) == "Cleo ruled out H2"
    expect resort.thing_history(2)[0] == "Cleo ruled it out for #1, #2"
  })
}

test "a pair stays ruled out until the search starts over, or the thing is edited" {
  play(() => {
    resort = at_noon()
    _ = resort.hand_in()
    (hat, other) = (lose_sun_hat(resort), lose_sun_hat(resort))
    resort.cleo.send(resort.ruling_out([hat, other], [1, 2]))
    resort.reword(hat, is_correction: true)
    resort.cleo.send(Server.decisions.look_again(resort.seen(hat), none))
    resort.edit_thing(1, _ => {})
    resort.take_off(1, :mistake)
    resort.cleo.send(Server.things.put_back(resort.seen_thing(1)))
    expect resort.tags_for(hat).is_empty()

    resort.reword(hat, is_correction: false)
    expect resort.tags_for(hat) == [2, 1] and resort.tags_for(other).is_empty()
    resort.edit_thing(1, it => { it.description = "Felt" })
    expect resort.tags_for(other) == [1]
  })
}

test "nothing is ruled out if its report or any of its things has changed since it was shown" {
  play(() => {
    resort = at_noon()
    (hat, _) = (lose_sun_hat(resort), resort.hand_in())
    as_shown = resort.ruling_out([hat], [1, 2])
    if each(true, false) {
      resort.reword(hat, is_correction: false)
    } else {
      resort.edit_thing(2, it => { it.name = "Straw sun hat" })
    }

    expect resort.cleo.send(as_shown) fails e and e.code == "changed_elsewhere"
    expect resort.tags_for(hat) == [2, 1]
  })
}

test "only a clerk rules out, and only suggestions, each once" {
  play(() => {
    resort = at_noon()
    (hat, key) = (lose_sun_hat(resort), resort.hand_in("Key", :keys))
    expect resort.ann.send(resort.ruling_out([hat], [1])) fails e and e.kind is :forbidden
    choices: List<(List<Int>, List<Int>)> = [
      ([hat], [1, key]),
      ([hat], [1, 1]),
      ([hat, hat], [1]),
      ([hat], []),
      ([], [1]),
    ]
    for (numbers, tags) in choices {
      expect resort.cleo.send(resort.ruling_out(numbers, tags)) fails e and e.kind is :invalid
    }

    expect resort.tags_for(hat) == [1]
  })
}

test "on a report's page, a clerk rules out one suggestion after another, and then the rest"
    with test_tabs {
  play(() => {
    resort = at_noon()
    for _ in 2..=4 { _ = resort.hand_in() }
    tab = resort.cleo.open_tab("/items/{lose_sun_hat(resort)}")
    tab.click("Rule out H3 for #1")
    tab.click("Rule out H1 for #1")
    expect suggested(tab) == ["H4 Hat", "H2 Hat"]
    tab.click("Rule out all")
    expect suggested(tab).is_empty() and tab.is_visible("Cleo ruled out H4, H2")
  })
}

test "and likewise on a thing's page" with test_tabs {
  play(() => {
    resort = at_noon()
    for _ in 1..=4 { _ = lose_sun_hat(resort, "Hat") }
    tab = resort.cleo.open_tab("/shelf/1")
    tab.click("Rule out H1 for #3")
    tab.click("Rule out H1 for #1")
    expect suggested(tab) == ["#2 Hat", "#4 Hat"]
    tab.click("Rule out all")
    expect suggested(tab).is_empty() and tab.is_visible("Cleo ruled it out for #2, #4")
  })
}

test "a suggestion that appears as the clerk watches stops their next press of Rule out all"
    with test_tabs {
  play(() => {
    resort = at_noon()
    tab = resort.cleo.open_tab("/items/{lose_sun_hat(resort)}")
    _ = resort.hand_in()
    expect becomes_true(15s, () => suggested(tab).size == 2)
    tab.click("Rule out all")
    expect resort.tags_for(1) == [2, 1]
    wait(5s)
    tab.click("Rule out all")
    expect resort.tags_for(1).is_empty()
  })
}

fn turn_down(tab: BrowserTab) {
  tab.click("More for Straw sun hat")
  tab.click("It's the wrong item")
  tab.click("Keep searching")
}

test "a find that's turned down can be logged, already ruled out for that report alone"
    with test_tabs {
  play(() => {
    resort = at_noon()
    (hat, other) = (lose_sun_hat(resort), lose_sun_hat(resort, "Red hat"))
    resort.bo.send(Server.finds.report(hat, resort.spa, ""))
    found_at = resort.cleo.send(Server.items.one(hat)).find?.at
    wait(1h)
    tab = resort.cleo.open_tab(each("/desk", "/items/1"))
    turn_down(tab)
    expect tab.is_visible("Put it on the shelf?")
    tab.type("Thing", "Hat")
    tab.click("Log it")
    expect tab.is_visible("Tag it H2, and put it on the shelf.") and tab.count(css("dialog")) == 0

    thing = resort.ann.send(Server.shelf.one(2)).thing
    expect thing.place == "Spa" and thing.kind is :clothing and thing.found_at == found_at
    expect resort.tags_for(hat) == [1] and resort.tags_for(other) == [2, 1]
    expect resort.thing_history(2) == ["Cleo logged it as found in Spa, and ruled it out for #1"]
    expect resort.latest_line(hat) == "Cleo ruled out H2"
  })
}

test "if the report changes while the offer is open, the clerk has to press again" with test_tabs {
  play(() => {
    resort = at_noon(with_hat: false)
    hat = lose_sun_hat(resort)
    resort.bo.send(Server.finds.report(hat, resort.spa, ""))
    tab = resort.cleo.open_tab("/desk")
    turn_down(tab)
    tab.type("Thing", "Hat")
    resort.reword(hat, is_correction: false)
    wait(15s)
    tab.click("Log it")
    expect resort.ann.send(Server.shelf.one(1)) fails e and e.kind is :not_found
    wait(5s)
    tab.click("Log it")
    expect tab.count(css("dialog")) == 0 and resort.latest_line(hat) == "Cleo ruled out H1"
  })
}

test "an attendant can't log a thing as ruled out, and nor can a screen that's behind" {
  play(() => {
    resort = at_noon(with_hat: false)
    hat = lose_sun_hat(resort)
    logging =
      Server.things.log_wrong_find(resort.seen(hat), NewThing { name: "Hat", place_id: resort.spa })
    expect resort.ann.send(logging) fails e and e.kind is :forbidden
    resort.reword(hat, is_correction: false)
    expect resort.cleo.send(logging) fails e and e.code == "changed_elsewhere"
  })
}
