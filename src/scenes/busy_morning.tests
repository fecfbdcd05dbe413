// A realistic morning, for taking pictures of the screens with `stet eval`.
import server/scenarios { TestClient, wait }
import ../../share/kinds { ItemKind }
import ../finds
import ../item { Owner, Report }
import ../reports { Entry }
import ../shelf
import ../sweeps
import ../things { NewThing }
import ./resort { add_place }
import ./staff { joined }

// Maya is searching the pool deck, Tomas is at the beach, and Priya is free.
pub data Morning { clerk: TestClient, maya: TestClient, priya: TestClient, mayas_sweep: Text }

pub fn busy_morning() -> Morning {
  clerk = joined("Cleo", :clerk)
  (maya, tomas, priya) = (joined("Maya"), joined("Tomas"), joined("Priya"))
  pool = add_place(
    clerk,
    "Pool deck",
    :pool,
    "Under the loungers, in the towel bins and along the drains.",
  )
  beach = add_place(clerk, "North beach", :beach, "Ask at the kayak hut.")
  spa = add_place(clerk, "Spa", :spa, "Robe pockets, and the lockers.")
  terrace = add_place(clerk, "Terrace restaurant", :dining, "Behind the bench cushions.")
  lobby = add_place(clerk, "Lobby", :lounge, "")
  club = add_place(clerk, "Kids' club", :children, "The ball pit.")
  _ = add_place(clerk, "Airport shuttle", :transport, "")

  _ = lose(clerk, "Tortoiseshell sunglasses", :glasses, "Prescription lenses, in a green case.", [
    spa,
    lobby,
  ])
  ring = lose(clerk, "Gold wedding ring", :jewelry, "Plain band, engraved inside.", [spa, pool])
  _ = lose(clerk, "Straw sun hat", :clothing, "Wide brim with a navy ribbon.", [
    pool,
    beach,
    lobby,
    terrace,
  ])
  wait(10m)
  spa_sweep = tomas.send(Server.sweeps.start(spa))
  lobby_sweep = priya.send(Server.sweeps.start(lobby))
  wait(15m)
  tomas.send(Server.finds.report(ring, spa, "On the shelf in locker 14"))
  tomas.send(Server.sweeps.finish(spa_sweep, "Treatment room 3 was in use."))
  priya.send(Server.sweeps.finish(lobby_sweep, ""))
  _ = tomas.send(Server.sweeps.start(beach))
  wait(50m)
  _ = lose(
    clerk,
    "Blue inhaler",
    :medicine,
    "The label says Noah.",
    [pool, club, terrace],
    is_urgent: true,
  )
  _ = lose(clerk, "Stuffed rabbit", :toy, "Gray, with one chewed ear. Answers to Biscuit.", [
    club,
    pool,
    terrace,
    beach,
  ])
  _ = lose(clerk, "Kindle in a red cover", :book, "", [pool, terrace, spa])
  mayas_sweep = maya.send(Server.sweeps.start(pool))
  wait(12m)
  _ = lose(clerk, "Rental car key", :keys, "Black fob with a yellow tag.", [pool, terrace, lobby])
  Morning { clerk, maya, priya, mayas_sweep }
}

// The same morning, with a few things handed in. Two of them are suggested for item 3.
pub fn busy_shelf() -> Morning {
  morning = busy_morning()
  places = morning.maya.send(Server.shelf.places())
  handed_in: List<(Text, ItemKind, Text, Text)> = [
    ("Sun hat", :clothing, "Straw, with a dark ribbon.", "Lobby"),
    ("Baseball cap", :clothing, "", "North beach"),
    ("Reading glasses", :glasses, "Red frames.", "Airport shuttle"),
    ("Room key", :keys, "", "Spa"),
  ]

  for (name, kind, description, place) in handed_in {
    place_id = places.first_where(it => it.name == place)?.id else panic("that's a place")
    _ = morning.priya.send(Server.things.log(NewThing { name, kind, description, place_id }))
  }

  morning
}

fn lose(
  clerk: TestClient,
  name: Str,
  kind: ItemKind,
  description: Str,
  place_ids: List<Text>,
  is_urgent: Bool = false,
) -> Int {
  report = Report { name, kind, description, is_urgent, last_seen: Clock.now() - 3h, place_ids }
  owner = Owner {
    name: "Adaeze Okafor",
    room: "214",
    contact: "555 0142",
    notes: "Leaves on Friday.",
  }

  clerk.send(Server.reports.add(Entry { report, owner }))
}
