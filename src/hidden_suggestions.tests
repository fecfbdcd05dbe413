// A thing isn't thrown away while a find or a match, which may be wrong, hides its suggestion.
import tasks
import test_tabs
import server/scenarios
import ./decisions
import ./finds
import ./main { play }
import ./scenes/clock { march }
import ./scenes/resort { add_place, Resort }
import ./scenes/screens { take_off }
import ./scenes/sun_hat { at_noon }
import ./things

with scenarios

const kept_for_1 = "It may belong to #1, if what's waiting at the desk is the wrong item. Keep it until that's settled."

fn lose_ring(resort: Resort) -> Int {
  resort.lose("Gold ring", [resort.spa], kind: :jewelry, last_seen: march(10, "08:00"))
}

// #1 is a gold ring that may be in the spa, and each of the things is one from the lobby.
fn with_rings(count: Int) -> Resort {
  resort = at_noon(with_hat: false)
  lobby = add_place(resort.cleo, "Lobby")
  _ = lose_ring(resort)
  for _ in 1..=count {
    _ = resort.hand_in("Gold ring", :jewelry, copy lobby, march(10, "09:00"))
  }

  resort
}

test "a ring is kept while Ann's find waits at the desk, and suggested again if that's wrong"
    with test_tabs {
  play(() => {
    resort = with_rings(1)
    resort.ann.send(Server.finds.report(1, resort.spa, ""))
    expect resort.tags_for(1).is_empty() and resort.numbers_for(1).is_empty()
    tab = resort.cleo.open_tab("/shelf/1")
    take_off(tab, "It was disposed of")
    expect tab.is_visible(kept_for_1)

    resort.cleo.send(Server.decisions.reject_find(resort.seen(1)))
    expect resort.tags_for(1) == [1]
  })
}

test "it can be disposed of once her find is returned or never collected" {
  play(() => {
    resort = with_rings(1)
    resort.ann.send(Server.finds.report(1, resort.spa, ""))
    resort.close(1, each(:returned, :uncollected))
    resort.take_off(1, :disposed_of)

    resort.cleo.send(Server.things.put_back(resort.seen_thing(1)))
    resort.cleo.send(Server.decisions.reopen(resort.seen(1)))
    expect resort.take_off(1, :disposed_of) fails e and e.message == kept_for_1
  })
}

test "a match at the desk only keeps the things that would be suggested, and only from disposal" {
  play(() => {
    resort = with_rings(4)
    _ = resort.hand_in("Towel", :other, resort.spa, march(10, "09:00"))
    resort.rule_out(1, 3)
    resort.cleo.send(resort.matching(1, 1))
    expect resort.take_off(2, :disposed_of) fails e and e.message == kept_for_1
    for tag in [3, 5] { resort.take_off(tag, :disposed_of) }
    resort.take_off(4, each(:given_back, :mistake))
  })
}

test "the refusal names each report that the thing is kept for" {
  play(() => {
    resort = with_rings(1)
    for _ in 2..=3 { _ = lose_ring(resort) }
    for number in [3, 1] { resort.ann.send(Server.finds.report(number, resort.spa, "")) }
    expect resort.take_off(1, :disposed_of) fails e
      and e.message.starts_with("It may belong to #1 or #3, if")
  })
}

test "a thing can't be disposed of in the moment that a find is reported or turned down" {
  play(() => {
    resort = with_rings(1)
    var step = resort.ann.new_call(Server.finds.report(1, resort.spa, ""))
    if each(false, true) {
      expect step.send().status() == 200
      step = resort.cleo.new_call(Server.decisions.reject_find(resort.seen(1)))
    }

    disposal = Server.things.take_off(resort.seen_thing(1), :disposed_of, "")
    attempts = [step, resort.cleo.new_call(disposal)]
    simulate(only: [], () => {
      expect tasks.map_index(2, i => attempts[i].send().status()) == [200, 400]
    })
  })
}
