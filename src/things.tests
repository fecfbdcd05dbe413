import calls { Edit }
import tasks
import server/scenarios
import ./main { play }
import ./scenes/resort { open_resort }
import ./scenes/staff { joined, rename }
import ./shelf

with scenarios

test "things are tagged in order, and were found now unless another time is given" {
  play(() => {
    resort = open_resort()
    (before, earlier) = (Clock.now() - 1ms, Moment.epoch() + 24h)
    expect resort.hand_in() == 1 and resort.hand_in("Key", :keys, resort.spa, earlier) == 2
    (hat, key) = (resort.bo.send(Server.shelf.one(1)), resort.bo.send(Server.shelf.one(2)))
    expect before <= hat.thing.found_at <= Clock.now()
    expect key.thing.name == "Key" and key.thing.kind is :keys and key.thing.found_at == earlier
    expect resort.thing_history(2) == ["Ann logged it as found in Spa"]
  })
}

test "a thing can't have been found in the future, or in no place" {
  play(() => {
    resort = open_resort()
    expect resort.hand_in(found_at: Clock.now() + 1h) fails e
      and e.message == "That time hasn't come yet."
    expect resort.hand_in(place_id: "attic") fails e and e.message == "There's no such place."
    expect resort.ann.send(Server.shelf.one(1)) fails e and e.kind is :not_found
  })
}

test "two things that are logged at once get a tag each" {
  play(() => {
    resort = open_resort()
    simulate(only: [], () => {
      expect tasks.map_index(2, _ => resort.hand_in()).sorted() == [1, 2]
    })
  })
}

test "a name that has only logged a thing is still its signer's for good" {
  play(() => {
    resort = open_resort()
    _ = resort.hand_in()
    rename(resort.ann, "Annie")
    expect rename(resort.bo, "Ann") fails e and e.kind is :invalid
  })
}

test "an edit's line says what changed without quoting it, and a save that changes nothing has none" {
  play(() => {
    resort = open_resort()
    hat = resort.hand_in()
    resort.edit_thing(hat, _ => {})
    resort.edit_thing(hat, it => { it.name = "Okafor's hat" })
    resort.edit_thing(hat, it => { (it.kind, it.place_id) = (:other, resort.spa) })
    expect resort.edit_thing(hat, it => { it.found_at += 1h }) fails e
      and e.message == "That time hasn't come yet."
    expect resort.thing_history(hat) == [
      "Cleo changed its name, kind or description; changed where it was found from Pool deck to Spa",
      "Cleo changed its name, kind or description",
      "Ann logged it as found in Pool deck",
    ]
  })
}

test "a thing that has been taken off can't be edited or taken off again until it's put back" {
  play(() => {
    resort = open_resort()
    (hat, removal) = (resort.hand_in(), Removal.all[each(0..Removal.all.size)])
    expect resort.cleo.send(Server.things.put_back(resort.seen_thing(hat))) fails e
      and e.message == "That thing hasn't been taken off."
    resort.take_off(hat, removal)
    expect resort.bo.send(Server.shelf.one(hat)).thing.stage.name == removal.name
    gone = "That thing is no longer on the shelf."
    expect resort.edit_thing(hat, it => { it.name = "Cap" }) fails e and e.message == gone
    expect resort.take_off(hat, :mistake) fails e and e.message == gone
    resort.cleo.send(Server.things.put_back(resort.seen_thing(hat)))
    resort.edit_thing(hat, it => { it.name = "Cap" })
    expect resort.bo.send(Server.shelf.one(hat)).thing.stage is :on_shelf
  })
}

test "a clerk whose screen is behind can't take a thing off or put it back" {
  play(() => {
    resort = open_resort()
    hat = resort.hand_in()
    as_logged = resort.seen_thing(hat)
    resort.edit_thing(hat, it => { it.name = "Gold watch" })
    expect resort.cleo.send(Server.things.take_off(as_logged, :disposed_of, "")) fails e
      and e.code == "changed_elsewhere"

    resort.take_off(hat, :mistake)
    as_mistake = resort.seen_thing(hat)
    resort.cleo.send(Server.things.put_back(as_mistake))
    resort.take_off(hat, :given_back)
    expect resort.cleo.send(Server.things.put_back(as_mistake)) fails e
      and e.code == "changed_elsewhere"
  })
}

test "an attendant can't edit a thing, take it off or put it back" {
  play(() => {
    resort = open_resort()
    hat = resort.seen_thing(resort.hand_in())
    was = resort.cleo.send(Server.things.details(1))
    editing = Server.things.update(1, Edit.of(was, Details { ..was, name: "Cap" }))
    expect resort.ann.send(editing) fails e and e.kind is :forbidden
    for call in [Server.things.take_off(hat, :disposed_of, ""), Server.things.put_back(hat)] {
      expect resort.ann.send(call) fails e and e.kind is :forbidden
    }
  })
}

test "an edit is refused if another clerk has changed the thing since it was read" {
  play(() => {
    (resort, dev) = (open_resort(), joined("Dev", :clerk))
    hat = resort.hand_in()
    was = resort.cleo.send(Server.things.details(hat))
    _ = dev.send(Server.things.update(hat, Edit.of(was, Details { ..was, name: "Cap" })))
    to_beret = Server.things.update(hat, Edit.of(was, Details { ..was, name: "Beret" }))
    expect resort.cleo.send(to_beret) fails e and e.code == "changed_elsewhere"
    expect resort.ann.send(Server.shelf.one(hat)).thing.name == "Cap"
    expect resort.thing_history(hat)
      == ["Dev changed its name, kind or description", "Ann logged it as found in Pool deck"]
  })
}
