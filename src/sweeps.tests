import tasks
import server/scenarios { TestClient, kill, start }
import ./finds
import ./main { play }
import ./people
import ./reports
import ./scenes/resort { entry_for, open_resort }
import ./scenes/staff { joined, joined_with_id, signed_in }
import ./sweep_lists

with scenarios

fn claim_of(searcher: TestClient, place_id: Str) -> Text {
  searcher.send(Server.sweeps.start(place_id))
}

test "five people claim one place at once, and just one gets it" {
  play(() => {
    resort = open_resort()
    _ = resort.lose("Hat", [resort.pool])
    crew = [copy resort.ann, copy resort.bo, copy resort.cleo, joined("Di"), joined("Ed")]
    simulate(only: [], () => {
      replies = tasks.map_index(crew.size, i => crew[i].post_call(Server.sweeps.start(resort.pool)))
      expect replies.count(reply => reply.status() == 200) == 1
      expect replies.count(reply => reply.contains("is already searching Pool deck.")) == 4
    })
  })
}

test "a claim outlasts a restart, and its searcher can't take a second place" {
  play(() => {
    resort = open_resort()
    _ = resort.lose("Hat", [resort.pool, resort.spa])
    _ = claim_of(resort.ann, resort.pool)
    kill()
    start([])
    expect claim_of(resort.bo, resort.pool) fails e
      and e.message == "Ann is already searching Pool deck."
    expect claim_of(resort.ann, resort.spa) fails e
      and e.message.starts_with("You're already searching Pool deck.")
    _ = claim_of(resort.bo, resort.spa)
  })
}

test "a finished sweep clears a place, unless something was reported during it" {
  play(() => {
    resort = open_resort()
    _ = resort.lose("Hat", [resort.pool])
    first = claim_of(resort.ann, resort.pool)
    _ = resort.lose("Key", [resort.pool])
    resort.ann.send(Server.sweeps.finish(first, ""))
    resort.bo.send(Server.sweeps.finish(claim_of(resort.bo, resort.pool), ""))
    expect claim_of(resort.ann, resort.pool) fails e
      and e.message == "There's nothing left to look for in Pool deck."
  })
}

test "only its searcher finishes or leaves a sweep, and only a clerk takes one back" {
  play(() => {
    resort = open_resort()
    _ = resort.lose("Hat", [resort.pool])
    id = claim_of(resort.ann, resort.pool)
    for other in [copy resort.bo, copy resort.cleo] {
      expect other.send(Server.sweeps.finish(id, "")) fails e
        and e.message == "That isn't your sweep."
      expect other.send(Server.sweeps.leave(id)) fails e and e.message == "That isn't your sweep."
    }

    expect resort.bo.send(Server.sweeps.take_back(id)) fails e and e.kind is :forbidden
    resort.cleo.send(Server.sweeps.take_back(id))
    second = claim_of(resort.bo, resort.pool)
    expect resort.ann.send(Server.sweeps.finish(id, "")) fails e
      and e.message == "A clerk has taken that place back, so the sweep can't count."
    resort.bo.send(Server.sweeps.leave(second))
    _ = claim_of(resort.ann, resort.pool)
  })
}

test "disabling someone frees their place" {
  play(() => {
    (resort, (di, di_id)) = (open_resort(), joined_with_id("Di"))
    _ = resort.lose("Hat", [resort.pool])
    _ = claim_of(di, resort.pool)
    resort.cleo.send(Server.people.set_disabled(di_id, true))
    _ = claim_of(resort.ann, resort.pool)
  })
}

test "someone who was disabled can't use their old sweep, even if they're let back in" {
  play(() => {
    (resort, (di, di_id)) = (open_resort(), joined_with_id("Di"))
    (hat, key) = (resort.lose("Hat", [resort.pool]), resort.lose("Key", [resort.pool]))
    id = claim_of(di, resort.pool)
    di.send(Server.finds.report(hat, resort.pool, ""))
    resort.cleo.send(Server.people.set_disabled(di_id, true))
    with_old_sweep = [Server.sweeps.finish(id, ""), Server.sweeps.leave(id), Server.finds.undo(hat)]
    for call in with_old_sweep { expect di.send(call) fails e and e.kind is :signed_out }
    expect di.send(Server.sweep_lists.one(id)) fails e and e.kind is :signed_out
    expect di.send(Server.finds.report(key, resort.pool, "")) fails e and e.kind is :signed_out

    resort.cleo.send(Server.people.set_disabled(di_id, false))
    expect di.send(Server.sweep_lists.one(id)) fails e and e.kind is :signed_out
    back = signed_in("Di")
    for call in with_old_sweep {
      expect back.send(call) fails e and e.kind is :invalid | :forbidden
    }

    expect resort.waiting_places() == ["Pool deck"]
  })
}

test "if a sweep is finished and taken back at once, it counts just if the finish was accepted" {
  play(() => {
    resort = open_resort()
    _ = resort.lose("Hat", [resort.pool])
    id = claim_of(resort.ann, resort.pool)
    attempts = [
      resort.ann.new_call(Server.sweeps.finish(id, "")),
      resort.cleo.new_call(Server.sweeps.take_back(id)),
    ]
    simulate(only: [], () => {
      accepted = tasks.map_index(2, i => attempts[i].send().status() == 200)
      expect accepted[0] != accepted[1]
      expect resort.waiting_places().is_empty() == accepted[0]
    })
  })
}

test "an item that's reported as a place is claimed is either on the list or left for the next" {
  play(() => {
    resort = open_resort()
    _ = resort.lose("Hat", [resort.pool])
    attempts = [
      resort.ann.new_call(Server.sweeps.start(resort.pool)),
      resort.cleo.new_call(Server.reports.add(entry_for("Key", [resort.pool]))),
    ]
    simulate(only: [], () => {
      _ = tasks.map_index(2, i => attempts[i].send())
      id = resort.ann.send(Server.sweep_lists.mine()) else panic("the claim was refused")
      was_listed = resort.ann.send(Server.sweep_lists.one(id)).lines.size == 2
      resort.ann.send(Server.sweeps.finish(id, ""))
      expect resort.waiting_places().is_empty() == was_listed
    })
  })
}
