import test_tabs { css }
import server/scenarios
import ./account { joined, signed_in }
import ./main { play }

with scenarios

test "a clerk adds places, which are listed by name" with test_tabs {
  play(() => {
    tab = signed_in("admin").open_tab("/")
    expect tab.is_visible("There are no places yet.")
    for name in ["Spa", "beach", "Pool deck"] {
      tab.type("Name", name)
      tab.click("Add place")
    }

    expect tab.texts(css(".places strong")) == ["beach", "Pool deck", "Spa"]
    tab.type("Name", " POOL  deck")
    tab.click("Add place")
    expect tab.is_visible("There's already a place called Pool deck.")
  })
}

test "an attendant can't add a place" {
  play(() => {
    expect joined("ann").send(Server.places.add(PlaceDetails { name: "Spa" })) fails e
      and e.kind is :forbidden
  })
}
