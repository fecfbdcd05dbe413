import tasks
import test_tabs { css }
import server/scenarios { becomes_true, kill, start, wait }
import ../share/stage { Stage, ThingStage }
import ./desk
import ./finds
import ./item { Closing }
import ./main { play }
import ./scenes/resort { Resort }
import ./scenes/screens { suggested }
import ./scenes/staff { joined }
import ./scenes/sun_hat { at_noon, fill_shelf, lose_sun_hat, try_both }
import ./shelf
import ./sweep_lists
import ./sweeps

with scenarios

fn stages(resort: Resort, number: Int, tag: Int) -> (Stage, ThingStage) {
  (resort.seen(number).value.stage, resort.ann.send(Server.shelf.one(tag)).thing.stage)
}

// Each report that's waiting at the desk, with the tag that it shows.
fn waiting(resort: Resort) -> List<(Int, Int?)> {
  resort.cleo.send(Server.desk.current()).found.map(it => (it.item.number, it.find?.tag))
}

test "a match takes the item off every list, and the wrong item goes back on the shelf, ruled out" {
  play(() => {
    resort = at_noon()
    hat = lose_sun_hat(resort)
    resort.sweep(resort.pool)
    spa = resort.bo.send(Server.sweeps.start(resort.spa))
    resort.cleo.send(resort.matching(hat, 1))
    expect resort.bo.send(Server.sweep_lists.one(spa)).lines[0].mark is :taken_off(_)
    expect waiting(resort) == [(hat, some(1))] and stages(resort, hat, 1) == (:found, :matched)
    expect resort.latest_line(hat) == "Cleo matched it to H1"
    expect resort.thing_history(1)[0] == "Cleo matched it to #1"

    resort.cleo.send(Server.decisions.reject_find(resort.seen(hat)))
    expect resort.latest_line(hat) == "Cleo said that H1 was the wrong item, and ruled it out"
    expect resort.thing_history(1)[0]
      == "Cleo put it back on the shelf as the wrong item, and ruled it out for #1"
    resort.bo.send(Server.sweeps.finish(spa, ""))
    expect stages(resort, hat, 1) == (:searching, :on_shelf) and resort.tags_for(hat).is_empty()
    expect resort.waiting_places() == ["Spa"]

    resort.cleo.send(resort.matching(hat, 1))
    expect waiting(resort) == [(hat, some(1))]
  })
}

test "a match is no part of the clerk's own sweep of that place, and nobody can undo it" {
  play(() => {
    resort = at_noon()
    hat = lose_sun_hat(resort)
    pool = resort.cleo.send(Server.sweeps.start(resort.pool))
    expect resort.ann.send(resort.matching(hat, 1)) fails e and e.kind is :forbidden
    resort.cleo.send(resort.matching(hat, 1))
    expect resort.cleo.send(Server.finds.undo(hat)) fails e and e.kind is :forbidden
    expect resort.bo.send(Server.finds.report(hat, resort.spa, "")) fails e
      and e.message == "Cleo already matched that to H1. Take yours to the desk as well."

    resort.cleo.send(Server.decisions.reject_find(resort.seen(hat)))
    resort.cleo.send(Server.sweeps.finish(pool, ""))
    expect resort.waiting_places() == ["Pool deck", "Spa"]
  })
}

test "of two clerks who match one thing at once, or one report, the second is refused" {
  play(() => {
    resort = at_noon()
    clerks = [copy resort.cleo, joined("Dev", :clerk)]
    for _ in 1..=2 { _ = lose_sun_hat(resort) }
    is_one_thing = each(true, false)
    other = if is_one_thing { resort.matching(2, 1) } else { resort.matching(1, resort.hand_in()) }
    matchings = [resort.matching(1, 1), other]
    simulate(only: [], () => {
      replies = tasks.map_index(2, i => clerks[i].post_call(matchings[i]))
      expect replies.count(reply => reply.status() == 200) == 1
      expect replies.count(reply => reply.contains("changed_elsewhere")) == 1
      [(number, some(tag))] = waiting(resort) else panic("just one should be matched")
      expect stages(resort, 3 - number, tag) == (:searching, :matched)
      expect resort.tags_for(3 - number) == if is_one_thing { [] } else { [3 - tag] }
    })
  })
}

test "a matched thing only leaves with its report, and comes back with it after a restart" {
  play(() => {
    resort = at_noon()
    (hat, other) = (lose_sun_hat(resort), lose_sun_hat(resort))
    resort.cleo.send(resort.matching(hat, 1))
    expect_out_of_reach(resort, other)

    (closing, line) = each(
      (Closing.returned, "Cleo returned it to the owner of #1"),
      (Closing.uncollected, "Cleo closed it with #1, since nobody collected it"),
    )
    resort.close(hat, closing)
    expect stages(resort, hat, 1).1.name == closing.name
    expect_out_of_reach(resort, other)

    kill()
    start([])
    resort.cleo.send(Server.decisions.reopen(resort.seen(hat)))
    expect waiting(resort) == [(hat, some(1))] and stages(resort, hat, 1) == (:found, :matched)
    expect resort.thing_history(1)[..2] == ["Cleo reopened it with #1", line]
  })
}

fn expect_out_of_reach(resort: Resort, other_report: Int) {
  gone = "That thing is no longer on the shelf."
  expect resort.take_off(1, :disposed_of) fails e and e.message == gone
  expect resort.edit_thing(1, it => { it.name = "Cap" }) fails e and e.message == gone
  expect resort.cleo.send(resort.matching(other_report, 1)) fails e and e.message == gone
  expect resort.cleo.send(Server.things.put_back(resort.seen_thing(1))) fails e
    and e.kind is :invalid
  expect resort.numbers_for(1).is_empty()
}

test "matching reopens a report that wasn't found, and the wrong item leaves it missing" {
  play(() => {
    var resort = at_noon(with_hat: false)
    hat = lose_sun_hat(resort)
    try_both(resort)
    closed_at = resort.give_up(hat)
    resort = resort.a_month_later()
    for after in [720h, 720h + 1m] { _ = resort.hand_in(found_at: closed_at + after) }
    expect resort.tags_for(hat) == [1]
    expect resort.cleo.send(Server.desk.current()).suggested.map(it => it.number) == [hat]

    resort.cleo.send(resort.matching(hat, 1))
    expect resort.latest_line(hat) == "Cleo reopened the report and matched it to H1"
    resort.cleo.send(Server.decisions.reject_find(resort.seen(hat)))
    expect stages(resort, hat, 1) == (:exhausted, :on_shelf) and resort.tags_for(hat) == [2]
  })
}

test "a report that's withdrawn, found or returned can't be matched" {
  play(() => {
    resort = at_noon()
    for _ in 1..=3 { _ = lose_sun_hat(resort) }
    resort.close(1, :withdrawn)
    for number in 2..=3 { resort.ann.send(Server.finds.report(number, resort.spa, "")) }
    resort.close(3, :returned)
    expect resort.cleo.send(resort.matching(each(1, 2, 3), 1)) fails e
      and e.message == "Only a report that's missing or closed as not found can be matched."
  })
}

test "a clerk matches a suggestion from either page, and the desk shows its tag" with test_tabs {
  play(() => {
    resort = at_noon()
    _ = lose_sun_hat(resort)
    tab = resort.cleo.open_tab(each("/items/1", "/shelf/1"))
    tab.click("Match H1 to #1")
    expect suggested(tab).is_empty() and tab.texts(css("nav .waiting")) == ["1"]
    tab.visit("/shelf/1")
    expect tab.texts(css(".stage, .match")) == ["Matched", "Matched to report #1"]
    expect tab.count(css("main button")) == 0

    tab.visit("/desk")
    expect tab.texts(css(".found .outcome")) == ["H1, from Pool deck, matched by Cleo now"]
    tab.click("More for Straw sun hat")
    tab.click("It's the wrong item")
    tab.click("Keep searching")
    expect tab.count(css("dialog")) == 0 and stages(resort, 1, 1) == (:searching, :on_shelf)
  })
}

test "a clerk searches the shelf for a thing that isn't suggested, and matches that"
    with test_tabs {
  play(() => {
    resort = at_noon(with_hat: false)
    fill_shelf(resort)
    resort.take_off(4, :mistake)
    tab = resort.cleo.open_tab("/items/{lose_sun_hat(resort)}")
    tab.click("Match a thing")
    tab.type("Search the shelf", "hat")
    wait(2s)
    expect tab.texts(css("[role=option]"))
      == ["H5 Hats · Lobby", "H1 Blue HAT · Lobby", "H3 Sun-hat · Spa"]
    tab.click("H5 Hats · Lobby")
    tab.click("Match H5 to #1")
    expect tab.count(css("dialog")) == 0 and waiting(resort) == [(1, some(5))]
    expect not tab.is_visible("Match a thing")
  })
}

test "a match is made once if its reply is lost, and not at all from a screen that's behind"
    with test_tabs {
  play(() => {
    resort = at_noon()
    tab = resort.cleo.open_tab("/items/{lose_sun_hat(resort)}")
    tab.set_network(:late_request(2s))
    tab.click("Match H1 to #1")
    resort.edit_thing(1, it => { it.name = "Bobble hat" })
    wait(15s)
    expect suggested(tab) == ["H1 Bobble hat"] and waiting(resort).is_empty()

    tab.set_network(:lost_reply(1))
    tab.click("Match H1 to #1")
    expect becomes_true(30s, () => tab.texts(css(".stage")) == ["Found"])
    expect resort.thing_history(1).count(line => line == "Cleo matched it to #1") == 1
  })
}
