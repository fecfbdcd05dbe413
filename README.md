# One Sweep

A resort's search board for lost property, written in Stet. A clerk records what's missing and where its owner went. An attendant claims a place and gets one list of everything to look for there, and can hand that sweep to a colleague partway through. The board ranks places by the searches that a sweep would advance, and the clerk is told when every likely place for an item has been tried. Things that are handed in go on a shelf, and the clerk is shown which reports they may belong to. NOTES.md has the rules in full, and the open questions.

## Starting it

    ADMIN_EMAIL=you@example.com ADMIN_PASSWORD=a-long-password stet run --watch

Open http://127.0.0.1:8081 and sign in as that manager. List the resort's places under Places, and invite clerks and attendants under People. Until mail is set up, `stet run` prints each invitation's link. Nobody can join uninvited, and any manager can demote or disable another. The tests and `--watch` need Node 22.15 or later.

    stet prove --thorough && stet test --thorough --scripts    # all the checks
    stet accept                                                # after a saved type changes

## Invitations
Disabling or demoting someone withdraws every invitation of theirs that hasn't been accepted, and those who have joined stay. Invitations from before this rule was added stand, whatever becomes of their senders, since who sent them wasn't saved. So after upgrading, look through People for anyone who is marked Invited, and withdraw any that you don't know. One that's sent again belongs to whoever sent it.

## Names that look alike
People choose their own names, and no two may share one. Nor may two places. There are two checks on a new name:
- **It isn't taken.** Names count as the same if they differ only in capitals, spacing, invisible marks, or a short list of Greek and Cyrillic letters that look Latin. For people, punctuation doesn't count either. I, İ, ı and i count as one letter, so "ALİ" is refused beside Ali, and "KIR BAHÇESİ" beside "Kır Bahçesi".
- **No word in it mixes Latin letters with Greek or Cyrillic ones.** So "Eνa", with a Greek ν, is refused whoever is on the staff, and "Ольга K" is accepted.

Someone who tries can still pass as a colleague, or make a place's twin. These get through:
- A word that's wholly in Greek or Cyrillic and has a look-alike that isn't on the list, such as "Ѵіс" beside Vic. Punctuation or a space, however thin, can make one such letter a word of its own.
- Look-alikes among Latin letters and digits, such as "CIeo", with a capital I, beside Cleo, and those from any other alphabet.
- For a place, a blank symbol such as U+2800, or a mark that has its name drawn backward.

Names that were saved before a check was added stay as they are.

## What suggestions can miss
A thing is suggested for a report when it was found at about the right time, and has two of three signs: the same kind, a word in common, and a likely place. So no suggestion doesn't mean that it isn't on the shelf. Before telling a guest "not found", search the shelf too, since any thing there can be matched from the report's page. The rule misses:
- **Other words for the same thing.** Words have to be whole and spelled alike, apart from capitals, so "Hats", "Sunhat" and "Cap" share none with "Sun hat", nor "Cafe" with "Café", nor "sal" with "şal". I, İ, ı and i count as one letter, so "KIRMIZI" is "kırmızı". Words of one or two characters don't count, such as "ID". A name in a script without spaces is one long word. Descriptions aren't compared at all.
- **A thing with only one sign,** such as a hat that was logged as Something else and had been carried to the lobby.
- **A wrong or late time.** That's a thing found more than 24 hours before the owner says that they last saw it, or more than 30 days after its report was closed as not found.
- **A report that isn't looking,** because it's withdrawn, returned or never collected, or has another find waiting at the desk. In that last case the thing can't be disposed of until the find is settled.
- **A pair that was ruled out by mistake,** until the thing is edited or an edit starts the search over.

It also suggests too much. "The" and "blue" are words, and two things of kind Something else are of the same kind.

## What's proved
Every proof takes the word of Stet's store and its sign-in. None covers the page, or a request's limits on time and memory. They say what can't happen, so it's only tested that a valid change is accepted.

These words are used below, and src/meaning.stet defines *tried* and *suggested* from the saved rows alone.
- A sweep is *set aside* for an item when it's marked as not counting for that item.
- A place has been *tried* for an item when a sweep of it was finished, had the item on its list, began no earlier than the item was last seen, and hasn't been set aside for it.
- A thing is *suggested* for a report by the rule in NOTES.md. Splitting a name into words is only tested.
- An *event* is the saved record behind a line of a history.

### Every change
These hold for every change to the saved data, including any kind that's added later (src/rules.stet). Each is also checked as a change is saved. They take rows from an earlier release as they are. One change is let off most of them, and is only tested: as the server starts, src/repair.stet adds names to any rows that have none.

**Sweeps**
- Each place has one searcher at a time, and each searcher one place.
- Whoever claims a place gets exactly the missing items that still need a search there. That list never changes, nor the time that the sweep began, and a sweep ends only once.
- Only whoever holds a sweep now hands it over, finishes it or leaves it. Only a clerk takes one back.
- Each time that a sweep changes hands, a handover is saved, and at no other time. It says who gave it, who took it and when, and can't be altered.
- If an item is found or closed during a sweep, and is later missing again, that sweep never counts for it. There's one exception: a finder's own sweep can still count if they undo the find within two minutes. No undo brings back a sweep that was set aside.
- Asking for another look sets aside just the item's sweeps of that place, or of every place. Otherwise a finished sweep is only set aside by an edit of the report, or for making a wrong find.

**Reports and finds**
- Only a clerk writes, closes or reopens a report, asks for another look, or changes the list of places.
- A report only names places that exist, and nothing was last seen in the future.
- A find is always in its finder's own name. Only a missing item can be found, though a clerk can also match one that was closed as not found.
- An attendant can only undo their own find, and only until its sweep ends or is handed over. A find from before a handover stands, unless a clerk says that it's the wrong item.
- No report is closed as not found while a likely place is untried. A clerk can still drop that place from the report first.
- A closed report and its owner's details can't be edited, and reopening puts it back as it was. A match that reopens one only adds the find.
- No report is deleted, nor its owner's details. Each change to either adds an event, which says what was done, by whom and when, and can't be altered.
- An edit's event has just the places that were added and dropped, by their names then. It says whether each dropped one had been tried, not counting a sweep that found the item. It has both times if "last seen" moved, and says whether a change of wording kept the sweeps.

**The shelf**
- No thing is deleted, and only a clerk changes one. It's only edited while it's on the shelf. It was found in a place that exists, and not in the future.
- Each change to a thing adds an event, which says what was done, by whom and when. Neither that nor a clerk's note can be altered. An edit's event has both places and both times if those changed, and says whether the name, kind or description did.
- A thing is matched to at most one report, and a report to at most one thing. Only a clerk matches one, and only from the shelf. A match is part of no sweep.
- A match only ends when a clerk says that it's the wrong item. The thing then goes back on the shelf, the item is missing, and the pair is ruled out. Until then the thing doesn't change.
- Matching, turning a match down, and closing or reopening a matched report each add an event to both histories.
- No report is closed as not found, and no thing is disposed of, while it has a suggestion.
- No thing is disposed of while it would be suggested for a report but for a find or a match that's waiting at the desk.
- Only a clerk rules a pair out, and both histories then say so. It stays ruled out just until the thing is edited, or an edit of the report starts its search over.

**Names**
- Each event, find and handover is saved with the names that its people and its place had then. A sweep, and so the line for its end, has the names from when it was claimed or last handed over.
- Only a clerk sets someone else's name.
- Nobody takes a name that someone else has, has done anything under, or was handed a sweep under. The exception is a name that two people already shared: each can keep it, and whoever first signed with a spelling of it can go back to that. Which spellings count as one name is only tested, and some that look alike still count as two (see above).
- No new name for a person or a place has a word that mixes Latin letters with Greek or Cyrillic ones. Splitting it into words and telling the alphabets apart are only tested.

### Particular changes
Each of these is proved of the call that does that job today. A call that's added later isn't held to them.
- A handover is only accepted for someone who has joined and isn't disabled.
- A new item is saved with just the report that was entered, and nothing about its owner.
- An edit of an item's name or description leaves no place tried, unless it's a small correction. No other edit sets a sweep aside.
- When a clerk turns down a find or a match, each thing that's then suggested for that report was one that couldn't be disposed of just before.
- Ruling out touches no pair that the clerk didn't send.

### Replies
These are about what the server sends to the page, whatever rows are saved.
- The board ranks just the free places that have an open search, each once, with the right count and the most first. It never shows one of those as clear.
- The desk and a clerk's alerts have just the missing items whose likely places have all been tried, the found ones that are waiting, and the reports that have a suggestion. No report is twice in one list, or has two alerts.
- No missing item is forgotten. Either the desk lists it as having had every place tried, or some place still has an open search for it.
- A clerk gets just the right suggestions on a report's page and a thing's page, and an attendant gets none. Their order is only tested.
- A sweep's page asks for an item just when the sweep is under way, the item was on its list and is still missing, and the sweep hasn't been set aside for it. So a find takes it off every list.
- An item's page says "every place tried" just when that's so, and never calls a place searched that hasn't been tried.
- A history leaves nothing out. It has a line for each event, and an item's also has one for each handover and each end of a sweep that had it on the list. It's only tested that the lines are in order, and that there are no others.
- A line begins with the name that was saved. A handover's line ends with the colleague's name, and has the note. The rest of the wording is only tested.
- Nothing that happens later changes a line. Whether a sweep still counts is shown beside its line, and that can change.

### Guests' details
- An owner's saved details, and a clerk's note about a thing, make no difference to what an attendant is sent (src/privacy.stet). That covers the board, alerts, item pages, sweep pages, notice of a handover, table of items, shelf and thing pages, and a refusal of any of them. It doesn't cover how long a reply takes, the picker of colleagues, or a query that's added later.
- Those details can only be read through one function, which needs a signed-in clerk. It's only called by the desk, an item's page, the table of items, and reading or editing a report. Notes have another such function, which is only called by a thing's page.
- Neither proof covers a copy of those details that's saved somewhere else. It's only tested that editing a report makes no such copy. And attendants see whatever is typed into the name or description of an item or a thing, a find's "Where exactly?", a sweep's note for the desk or a handover's note. The last three can never be removed.

## What's only tested
- All that the page shows, including the desk's notices and a colleague's, when a sweep is running long, the warning before a withdrawn report is reopened, the offer to log a wrong find, why an item is off a list, and the wording of each line in a history.
- That contacts, rooms, tags and times are drawn in order beside Hebrew and Arabic names. test/reading_order.py measures each character in Chromium. It leaves out forms, and Stet's own notices that quote what was typed in one.
- The rest of each reply, such as how the board breaks ties, its sweeps under way, its previews, the desk's other figures, who is in the picker of colleagues, and searching and sorting the items and the shelf.
- That valid calls are accepted, that a decision from a screen that's behind is refused, and that finds, sweeps, handovers, things and decisions are saved as they were asked for. src/model.tests compares most of that with a plain model, over random runs.
- That an edit's line never quotes the item's name or description, and that a thing's history never quotes the thing's.
- That nothing else tells an attendant whose an item or a thing is, such as a mutation's reply. src/access.tests compares all that they're sent for two sets of owners, with an item and a thing at every stage. Attendants do see which report a thing is matched to.
- That someone who isn't signed in learns nothing, that an attendant learns nobody's email address, who may invite, disable or promote whom, and that disabling someone frees their place.
- That disabling or demoting someone withdraws their invitations. src/invitations.tests compares that with a plain model. The compiler does check that no other code invites, disables or gives a role.
- Signing in, races, lost replies and crashes. test/seasons.py times the built server with 5,500 reports, 500 of them open, and 1,000 things on the shelf, and test/piles.py with long lists, hundreds of sweeps of each item, hundreds of edits, a thousand handovers and thousands of suggestions. test/upgrade.py starts it on data from the first release, and on a later one's with names that would be refused today.

That no two places have the same name, whatever its capitals, is checked by the store at each change. That leaves out Turkish capitals. Refusing those, or a name that only looks the same, such as Poolside beside Pool side, is only tested.

## Reading the code
The server is in src/. Start with item.stet, sweep.stet and thing.stet for what's saved, hunt.stet for what counts as a search, suggestions.stet for what's suggested, meaning.stet for the words that the claims use, and rules.stet. The page is in site/, with a file for each screen. `busy_morning()` and `busy_shelf()`, in src/busy_morning.tests, fill a simulated resort for taking screenshots with `stet eval src/main.stet`.

The page uses Stet's look, data tables, dialogs, menus, combobox, toasts, icons, avatars and relative times. It leaves out three parts that might have fit. An item's places are checkboxes and not a MultiSelect, since a clerk reads them all out to jog the guest's memory. The picker of colleagues is a plain select and not a SearchableSelect, since a list of the staff is short enough to scroll through, and a phone then needs no keyboard. There are no uploads, since neither a report nor a thing has a photo. The ranking, the suggestions and the other short lists are cards and not tables, since their order is fixed.

## Putting it online
Stet's pages are experimental.

For a hosting service, run `stet release --verify --target x86_64-linux-gnu` and then `stet deploy docker`, which adds a Dockerfile and out/backup. Ship everything in out/, and give it these settings. `stet doc DEPLOY BACKUPS` has the rest.
- HOST=0.0.0.0 serves other machines, and PORT is 8080 by default. HOSTS lists the names that people call it by, separated by commas, such as notes.example.com or a router's nas.lan or nas.fritz.box. The server refuses any other, apart from an address or a local name such as localhost.
- STET_BEHIND_PROXY=https says that a proxy in front of it handles TLS. With no proxy, as on a local network, set it to `none`. Passwords and cookies then travel unencrypted.
- DATA is the folder that it saves in, which has to be on a disk that lasts. After the first start, set DATA_THERE=1, so that it won't start empty if that disk is missing. Back it up with `out/backup --from FOLDER --to NEW_FOLDER`, and never with cp.
- Take a backup before you upgrade, since an earlier release won't start on data that a later one has saved.
- ADMIN_EMAIL and ADMIN_PASSWORD add a manager. Use an address that's yours, since its mail can reset the password. If no manager can sign in, a new address adds another.
- SMTP is the mail relay's HOST:PORT, and SMTP_LOGIN is user:password@HOST if it needs a login. MAIL_FROM is the sender's address, and SITE_URL is where a mail's links lead.
