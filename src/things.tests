import calls { Edit }
import tasks
import server/scenarios
import ./account
import ./main { play }
import ./resort { open_resort }
import ./shelf

with scenarios

test "things are tagged in order, and were found now unless another time is given" {
  play(() => {
    resort = open_resort()
    (before, earlier) = (Clock.now() - 1ms, Moment.epoch() + 24h)
    expect resort.hand_in() == 1 and resort.hand_in("Key", :keys, resort.spa, earlier) == 2
    (hat, key) = (resort.bo.send(Server.shelf.one(1)), resort.bo.send(Server.shelf.one(2)))
    expect before <= hat.thing.found_at <= Clock.now()
    expect key.thing.name == "Key" and key.thing.kind is :keys and key.thing.found_at == earlier
    expect resort.thing_history(2) == ["Ann logged it as found in Spa"]
  })
}

test "a thing can't have been found in the future, or in no place" {
  play(() => {
    resort = open_resort()
    expect resort.hand_in(found_at: Clock.now() + 1h) fails e
      and e.message == "That time hasn't come yet."
    expect resort.hand_in(place_id: "attic") fails e and e.message == "There's no such place."
    expect resort.ann.send(Server.shelf.one(1)) fails e and e.kind is :not_found
  })
}

test "two things that are logged at once get a tag each" {
  play(() => {
    resort = open_resort()
    simulate(only: [], () => {
      expect tasks.map_index(2, _ => resort.hand_in()).sorted() == [1, 2]
    })
  })
}

test "a name that has only logged a thing is still its signer's for good" {
  play(() => {
    resort = open_resort()
    _ = resort.hand_in()
    _ = resort.ann.send(Server.account.rename(Edit.of("Ann", "Annie")))
    expect resort.bo.send(Server.account.rename(Edit.of("Bo", "Ann"))) fails e
      and e.kind is :invalid
  })
}
