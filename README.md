# One Sweep

A resort's search board for lost property, written in Stet. A clerk records what's missing and where its owner went. An attendant claims a place and gets one list of everything to look for there. The board ranks places by the searches that a sweep would advance, and the clerk is told when every likely place for an item has been tried. NOTES.md has the rules in full, and the open questions.

## Starting it

    ADMIN_EMAIL=you@example.com ADMIN_PASSWORD=a-long-password stet run --watch

Open http://127.0.0.1:8081 and sign in as that manager. List the resort's places under Places, and invite clerks and attendants under People. Until mail is set up, `stet run` prints each invitation's link. Nobody can join uninvited, and any manager can demote or disable another. The tests and `--watch` need Node 22.15 or later.

    stet prove --thorough && stet test --thorough --scripts    # all the checks
    stet accept                                                # after a saved type changes

## What's proved
For every mutation, including any that's added later (src/rules.stet):
- Each place has one searcher at a time, and each searcher one place.
- Whoever claims a place gets exactly the missing items that still need a search there. That list never changes, and a sweep ends only once.
- Only its searcher finishes a sweep. Only a clerk takes one back, writes or closes a report, or changes the places.
- Only a missing item can be found, and only in its finder's own name.
- If an item is found or closed during a sweep, that sweep never counts for it should it be missing again. The exception is a find that's undone while its own sweep goes on.
- No report is closed as not found while a likely place is untried.
- No report is deleted, and each change to an item adds an event that can't be altered. That the event describes the change rightly is only tested.

For the functions that decide (src/hunt.stet, hunts.stet and ranking.stet):
- A place has been tried for an item just when a sweep of it was finished, had the item on its list, began no earlier than the item was last seen, and hasn't been set aside for it.
- An item that's no longer missing is on nobody's list.
- A missing item has run out of places just when every likely one has been tried. Until then, some place still needs a search for it.
- Of the places that it's given, the ranking has each one with an open search, counts those rightly, and puts the most first.
- Saved details of an owner can only be read through one function, which gives nothing for an attendant's rank.

## What's only tested
- All that the page shows, and the queries that gather it, including the desk's lists and notices, which places the board treats as free, and how it breaks ties.
- That valid calls are accepted and saved as they were asked for, and that asking for another look or changing a description sets the right sweeps aside. src/model.tests compares most of that with a plain model, over random runs.
- That each query passes its caller's real rank, so that an attendant learns nothing about owners. src/access.tests compares their replies for two different owners. Attendants do see whatever is typed into an item's name or description.
- Signing in, races, lost replies and crashes. test/seasons.py times the built server with 5,500 reports, 500 of them open.

## Reading the code
The server is in src/. Start with item.stet and sweep.stet for what's saved, hunt.stet for what counts as a search, and rules.stet. The page is in site/, with a file for each screen. `busy_morning()`, in src/busy_morning.tests, fills a simulated resort for taking screenshots with `stet eval src/main.stet`.

The page uses Stet's look, data tables, dialogs, menus, toasts, icons, avatars and relative times. It leaves out two parts that might have fit. An item's places are checkboxes and not a MultiSelect, since a clerk reads them all out to jog the guest's memory. There are no uploads, since a report has no photo. The ranking and the other short lists are cards and not tables, since their order is fixed.

## Putting it online
Stet's pages are experimental.

For a hosting service, run `stet release --verify --target x86_64-linux-gnu` and then `stet deploy docker`, which adds a Dockerfile and out/backup. Ship everything in out/, and give it these settings. `stet doc DEPLOY BACKUPS` has the rest.
- HOST=0.0.0.0 serves other machines, and PORT is 8080 by default. HOSTS lists the names that people call it by, separated by commas, such as notes.example.com or a router's nas.lan or nas.fritz.box. The server refuses any other, apart from an address or a local name such as localhost.
- STET_BEHIND_PROXY=https says that a proxy in front of it handles TLS. With no proxy, as on a local network, set it to `none`. Passwords and cookies then travel unencrypted.
- DATA is the folder that it saves in, which has to be on a disk that lasts. After the first start, set DATA_THERE=1, so that it won't start empty if that disk is missing. Back it up with `out/backup --from FOLDER --to NEW_FOLDER`, and never with cp.
- ADMIN_EMAIL and ADMIN_PASSWORD add a manager. Use an address that's yours, since its mail can reset the password. If no manager can sign in, a new address adds another.
- SMTP is the mail relay's HOST:PORT, and SMTP_LOGIN is user:password@HOST if it needs a login. MAIL_FROM is the sender's address, and SITE_URL is where a mail's links lead.
