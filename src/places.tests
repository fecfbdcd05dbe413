import test_tabs { css }
import server/scenarios
import ./main { play }
import ./names { mixed }
import ./scenes/resort { add_place }
import ./scenes/staff { joined, signed_in }

with scenarios

test "a clerk adds places, which are listed by name" with test_tabs {
  play(() => {
    tab = signed_in("admin").open_tab("/places")
    expect tab.is_visible("There are no places yet.")
    for name in ["Spa", "beach", "Pool deck"] {
      tab.type("Name", name)
      tab.click("Add place")
    }

    expect tab.texts(css(".places strong")) == ["beach", "Pool deck", "Spa"]
    tab.type("Name", " POOL  deck")
    tab.click("Add place")
    expect tab.is_visible("There's already a place called Pool deck.")
  })
}

test "a clerk renames a place, but not to another's name, and retires it" with test_tabs {
  play(() => {
    clerk = signed_in("admin")
    for name in ["Gym", "Spa"] { _ = add_place(clerk, name) }
    tab = clerk.open_tab("/places")
    tab.click("Edit Gym")
    tab.type(css("dialog input"), "spa")
    tab.click("Save")
    expect tab.is_visible("There's already a place called Spa.")
    tab.type(css("dialog input"), "Tennis courts")
    tab.click("Save")
    expect tab.texts(css(".places strong")) == ["Spa", "Tennis courts"]

    tab.click("Retire Spa")
    expect tab.texts(css(".retired strong")) == ["Spa"]
    tab.click("Bring back Spa")
    expect tab.count(css(".retired")) == 0
  })
}

test "an attendant can't add, edit or retire a place" {
  play(() => {
    (ann, spa) = (joined("ann"), PlaceDetails { name: "Spa" })
    id = signed_in("admin").send(Server.places.add(spa))
    expect ann.send(Server.places.add(spa)) fails e and e.kind is :forbidden
    expect ann.send(Server.places.update(id, Edit.of(spa, spa))) fails e and e.kind is :forbidden
    expect ann.send(Server.places.set_retired(id, true)) fails e and e.kind is :forbidden
  })
}

test "Poolside can't be added beside Pool side" {
  play(() => {
    clerk = signed_in("admin")
    _ = add_place(clerk, "Pool side")
    expect clerk.send(Server.places.add(PlaceDetails { name: "Poolside" })) fails e
      and e.message == "There's already a place called Pool side."
  })
}

// None of these makes a name read differently.
const fillers: List<Text> = [
  " ",
  "\u{a0}",
  "\u{3000}",
  "\u{200b}",
  "\u{ad}",
  "\u{2060}",
  "\u{fe0f}",
]

test "no space or invisible mark, anywhere in a name, makes a new place" {
  play(() => {
    clerk = signed_in("admin")
    gym = PlaceDetails { name: "Gym" }
    gym_id = clerk.send(Server.places.add(gym))
    _ = add_place(clerk, "Bar 12")
    refusal = "There's already a place called Bar 12."
    for filler in fillers {
      for at in 0..=5 {
        twin = PlaceDetails { name: "{"BAR12"[..at]}{filler}{"BAR12"[at..]}" }
        expect clerk.send(Server.places.add(twin)) fails e and e.message == refusal
        expect clerk.send(Server.places.update(gym_id, Edit.of(gym, twin))) fails e
          and e.message == refusal
      }
    }

    // Punctuation can tell real places apart, and a place's own name can be respaced.
    for name in ["Bar 1.2", "Bar -12"] { _ = add_place(clerk, name) }
    _ = clerk.send(Server.places.update(gym_id, Edit.of(gym, PlaceDetails { name: "G Y M" })))
  })
}

test "twins from an earlier release keep their names, and nothing joins them" {
  var db = State()
  for name in ["Pool side", "Poolside"] {
    db.places.insert(name, Place { details: PlaceDetails { name } })
  }

  names.check_for_place(db, "Poolside", "Poolside")
  expect names.check_for_place(db, "new", "Pools ide") fails _
}

test "KIR BAHÇESİ can't be added beside Kır Bahçesi" {
  play(() => {
    clerk = signed_in("admin")
    _ = add_place(clerk, "Kır Bahçesi")
    expect clerk.send(Server.places.add(PlaceDetails { name: "KIR BAHÇESİ" })) fails e
      and e.message == "There's already a place called Kır Bahçesi."
  })
}

test "no place is given a name with a Greek letter among Latin ones" with test_tabs {
  play(() => {
    clerk = signed_in("admin")
    marina = PlaceDetails { name: "Ресторан Marina" }
    id = clerk.send(Server.places.add(marina))
    renaming = Server.places.update(id, Edit.of(marina, PlaceDetails { name: "\u{3f9}ourt 1" }))
    expect clerk.send(renaming) fails e and e.message == mixed

    tab = clerk.open_tab("/places")
    tab.type("Name", "\u{3f9}ourt 1")
    tab.click("Add place")
    expect tab.is_visible(mixed) and tab.texts(css(".places strong")) == ["Ресторан Marina"]
  })
}

test "an edit is refused if another clerk has changed the place since it was read" {
  play(() => {
    (cleo, dev) = (joined("Cleo", :clerk), joined("Dev", :clerk))
    (id, spa) = (add_place(cleo, "Spa"), PlaceDetails { name: "Spa" })
    _ = dev.send(Server.places.update(id, Edit.of(spa, PlaceDetails { name: "Baths" })))
    to_sauna = Server.places.update(id, Edit.of(spa, PlaceDetails { name: "Sauna" }))
    expect cleo.send(to_sauna) fails e and e.code == "changed_elsewhere"
    expect cleo.send(Server.places.list()).map(it => copy it.details.name) == ["Baths"]
  })
}
