// Scenes run the real main on a simulated network, disk and clock.
import test_tabs { css, open_tab }
import server/scenarios { anonymous }
import ./scenes/busy_morning { busy_morning, busy_shelf }
import ./scenes/screens { sign_in_by_form, to_find }
import ./scenes/staff { joined }
import ./sweeps

// Starts the server, with a first manager and a mail relay, and runs a scene.
pub fn play(scene: fn()) {
  settings: [Str] = [
    "ADMIN_EMAIL=admin@example.com",
    "ADMIN_PASSWORD=a-password",
    "SMTP={scenarios.mail_relay_address("smtp")}",
    "MAIL_FROM=app@example.com",
    "SITE_URL=https://app.example",
  ]

  scenarios.run(main, settings: settings, scene)
}

test "the first search in README.md goes as it says" with scenarios, test_tabs {
  play(() => {
    tab = open_tab("/")
    sign_in_by_form(tab, "admin", "a-password")
    expect tab.is_visible("The resort's places haven't been listed yet.")

    tab.click("Add places")
    tab.type("Name", "Pool deck")
    tab.click("Add place")

    for target in ["Board", "Report an item"] { tab.click(target) }
    tab.type("Item", "Straw sun hat")
    for target in ["An hour ago", "Pool deck"] { tab.click(target) }
    tab.type("Owner", "Mrs Okafor")
    tab.click("Start the search")
    expect tab.texts(css(".stage")) == ["Searching"] and tab.is_visible("0 of 1 tried")

    tab.click("Board")
    expect tab.texts(css(".ranking .searches, .ranking h2")) == ["1 search", "Pool deck"]
    tab.click("Claim Pool deck")
    expect tab.is_visible("1 item to look for") and to_find(tab) == ["Straw sun hat"]
    expect tab.texts(css(".to-find button")) == ["Found it"]

    tab.click("Finish sweep")
    expect tab.is_visible("Every likely place has been tried for Straw sun hat.")
    expect tab.texts(css("nav .waiting")) == ["1"]

    tab.click(css("nav a[href='/desk']"))
    expect tab.texts(css(".exhausted .outcome")) == ["Not in Pool deck"]
    expect tab.is_visible("Add places") and tab.is_visible("Close as not found")
  })
}

test "on a busy morning, the board and the desk add up" with scenarios, test_tabs {
  play(() => {
    tab = busy_morning().clerk.open_tab("/")
    expect tab.texts(css(".ranking h2")) == ["Terrace restaurant", "Kids' club", "Spa", "Lobby"]
    expect tab.texts(css(".searches strong")) == ["5", "2", "1", "1"]
    expect tab.texts(css(".underway .counts"))
      == ["1 on the list, 1 for the next sweep", "4 on the list, 1 for the next sweep"]
    expect tab.texts(css(".last-swept")) == ["Last swept 1 hour ago", "Last swept 1 hour ago"]
    tab.visit("/desk")
    expect tab.texts(css(".stats dd")) == ["5", "1", "1"]
  })
}

test "things on the shelf add to the desk, and leave the board as it was"
    with scenarios, test_tabs {
  play(() => {
    tab = busy_shelf().clerk.open_tab("/")
    expect tab.texts(css(".searches strong")) == ["5", "2", "1", "1"]
    tab.visit("/desk")
    expect tab.texts(css(".suggested strong")) == ["Straw sun hat", "Rental car key"]
    expect tab.texts(css(".stats dd")) == ["5", "1", "1"]
      and tab.texts(css("nav .waiting")) == ["4"]
  })
}

test "an attendant isn't offered the clerk's screens, and is refused if they go there"
    with scenarios, test_tabs {
  play(() => {
    tab = joined("ann").open_tab("/")
    expect tab.texts(css("nav a")) == ["Board", "Items", "Shelf"]
      and not tab.is_visible("Report an item")
    tab.visit(each("/desk", "/report", "/items/1/edit", "/shelf/1/edit", "/places", "/people"))
    expect tab.is_visible("You don't have permission to do that.")
  })
}

test "a stranger gets the sign-in form, and no data" with scenarios, test_tabs {
  play(() => {
    morning = busy_morning()
    tab = open_tab(each("/", "/items", "/items/1", "/sweeps/{morning.mayas_sweep}"))
    expect tab.is_visible("Staff sign-in") and not tab.is_visible("Create an account")
    expect not tab.received_text().contains("sunglasses")
      and not tab.received_text().contains("Pool deck")
    finishing = Server.sweeps.finish(morning.mayas_sweep, "")
    expect anonymous().send(finishing) fails e and e.kind is :signed_out
  })
}
