# One Sweep

One Sweep is a resort's search board for lost property, written in Stet. It combines the searches for everything that's missing, so that one walk round the pool deck serves every guest who lost something there.

- An **item** is something that a guest has lost. A clerk records it in a report, with when it was last seen and the places where it's likely to be. It gets a number, such as #1.
- A **sweep** is one search of one place. An attendant claims the place, gets one list of every item to look for there, and reports what they find. A finished sweep counts only for the items on its list, and that place has then been *tried* for them.
- A **thing** is something that has been handed in, whether or not anyone has reported it. It goes on the shelf with a tag, such as H1, and the clerk is shown *suggestions* of the items that it may be.

The board ranks places by how many searches a sweep would advance, and the clerk is told when every likely place for an item has been tried. NOTES.md has the rules.

## A first search
Start an empty server from this folder. It saves its data in data/.

    ADMIN_EMAIL=you@example.com ADMIN_PASSWORD=a-long-password stet run

1. Open http://127.0.0.1:8080, and sign in with that email and password. You're a manager, so you can play both the clerk and the attendant.
2. Press **Add places**. Type "Pool deck" as the **Name**, and press **Add place**.
3. Go to **Board**, and press **Report an item**. Type "Straw sun hat" as the **Item**, press **An hour ago**, tick **Pool deck**, and type "Mrs Okafor" as the **Owner**. Press **Start the search**. The hat's page says "Searching" and "0 of 1 tried".
4. Go back to **Board**, where Pool deck has "1 search", and press **Claim**. Your list says "1 item to look for", and has the hat.
5. If the hat were there, you'd press **Found it**. It isn't, so press **Finish sweep**. Every clerk who has the app open gets the notice "Every likely place has been tried for Straw sun hat.", and **Desk** in the menu shows a 1.
6. Open **Desk**. The hat's card says "Not in Pool deck", and offers **Add places** or **Close as not found**.

Invite the real clerks and attendants under **People**. Until mail is set up, the server prints each invitation's link.

## What's proved
The proofs trust Stet's store and its sign-in. They don't cover the page, or a request's limits on time and memory.

**No change to the saved data can break these rules,** which are in src/rules.stet with the rest. Rows from an earlier release are taken as they are. The step that adds names to those, as the server starts, skips most of the rules and is only tested.
- Each place has one searcher at a time, and each searcher has one place. Only whoever holds a sweep finishes it, leaves it or hands it over.
- Whoever claims a place gets exactly the missing items that still need a search there, and that list never changes.
- If an item is found or closed during a sweep, and is later missing again, that sweep never counts for it. The exception is a finder's own sweep, if they undo the find within two minutes.
- A find is in its finder's own name. Only a clerk writes, closes or reopens a report, or changes a thing.
- No report is closed as not found while a likely place is untried, or while it has a suggestion. A clerk can still drop that place first.
- No thing is disposed of while it has a suggestion, or would have one but for a find at the desk. A thing is matched to at most one report, and a report to at most one thing.
- No report or thing is deleted. Each change to one saves a record of what was done, by whom and when, which can't be altered.
- Nobody takes a name that someone else has or has worked under, unless the two already shared it. No word in a new name mixes Latin letters with Greek or Cyrillic ones.

**These are proved of what the server sends to the page.**
- The board ranks just the free places that need a search, with the right counts and the most first.
- The desk's three lists of reports have just the items that have had every likely place tried, the finds that are waiting, and the reports that have a suggestion.
- A sweep's page asks for just the items that should still be looked for, and a clerk is shown just the suggestions that the rule in NOTES.md gives.
- A history leaves out no change, handover or ended sweep.
- An owner's saved details, and a clerk's note about a thing, make no difference to what today's queries about items and things send to an attendant. That doesn't cover a copy of them that's saved somewhere else.

## What's only tested
- All that the page shows is only tested, and so are ties, sorting, searching, and the order and wording of a history.
- The proofs say what can't happen. It's only tested that a valid call is accepted and saved as it was asked for, and that one from a screen that's behind is refused.
- Splitting a name into words, telling alphabets apart and deciding whether two names are the same are only tested.
- So are signing in, invitations, who may disable or promote whom, and that nothing else tells an attendant about an owner or an email address.
- Races, lost replies, crashes, upgrades from earlier releases and speed are only tested.

## Putting it online, and its limits
Run `stet release --verify --target x86_64-linux-gnu` and then `stet deploy docker`, which adds a Dockerfile and out/backup. Ship everything in out/, with these settings. `stet doc DEPLOY BACKUPS` has the rest.
- HOST=0.0.0.0 serves other machines, and PORT is 8080 by default. HOSTS lists the names that people call the server by, separated by commas.
- STET_BEHIND_PROXY=https says that a proxy handles TLS. With no proxy, set it to `none`, and passwords then travel unencrypted.
- DATA is the folder that it saves in, on a disk that lasts. After the first start, set DATA_THERE=1, so that it won't start empty if that disk is missing.
- ADMIN_EMAIL and ADMIN_PASSWORD add a manager. Use your own address, since its mail can reset the password. If no manager can sign in, a new address adds another.
- SMTP is the mail relay's HOST:PORT, and SMTP_LOGIN is user:password@HOST if it needs a login. MAIL_FROM is the sender's address, and SITE_URL is where a mail's links lead.

Back up with `out/backup --from FOLDER --to NEW_FOLDER`, and never with cp. Do that before you upgrade, since an earlier release may not start on a later one's data.

### Running it
- Stet's pages are experimental.
- The desk and the menu's count took about a second with 10,000 reports closed as not found and 5,000 things on the shelf. There's no limit on one person's calls.
- If the store's journal is cut short after a crash, the server starts without the later changes, and only its log says so.
- An invitation that bounces looks like one that was sent. Only the log says that it was given up.
- An invitation from before senders were saved outlasts its sender. After upgrading, withdraw any under People that you don't know.
- Any manager can demote or disable another, and a clerk can enable an attendant whom a manager disabled.

### Reports and sweeps
- The clerk is only told in the app, and never by mail.
- A new report is emptied if the clerk leaves its screen, even to add a place.
- If a place is retired just after it's ticked on a report, its box goes and the form can't be saved.
- A colleague isn't asked before they're handed a sweep, so it can be left with someone who is away.
- If Ann hands her sweep over while a clerk is being asked whether to take it back from her, accepting takes it from her colleague.
- A long link in a place's tips makes a searcher's page wider than a phone.
- A history can put two lines from the same millisecond in the wrong order. The line for a sweep's end has the names from when it was claimed or last handed over.
- Guests' details are kept for good. Attendants can read a guest's name if it's typed into a name, a description, a find's "Where exactly?" or a searcher's note, and the last two can never be removed.
- A number after a Hebrew or Arabic word can read backward in a note, a description or a form.

### The shelf
- Suggestions can miss, so search the shelf before telling a guest "not found". Any thing there can be matched from the report's page.
- Only whole words of three or more characters in the two names are compared, so "Hats" and "Sunhat" share none with "Sun hat", nor "Cafe" with "Café". Any shared word counts, even "the", and two things of kind Something else are of the same kind.
- A find is never compared with other reports, and one that nobody collects doesn't go on the shelf. So a guest can be told "not found" while their phone is at the desk under another's report.
- "Match a thing" lists only the latest 25 results, and doesn't say so. Nor does it stop for an edit of the report that's made before a thing is picked.

### Names
- Someone who tries can pass as a colleague, or make a place's twin. "CIeo", with a capital I, is accepted beside Cleo, and so is a wholly Cyrillic "Ѵіс" beside Vic.
- A place's name can be invisible, or can pass for another's by having a blank symbol or a mark that has it drawn backward.

## Working on it
The server is in src/ and the page is in site/. AGENTS.md says where things are. The tests need Node 22.15 or later.

    stet prove --thorough && stet test --thorough --scripts

The page uses Stet's own parts, but leaves out four that might have fit. An item's places are checkboxes and not a MultiSelect, since a clerk reads them all out to the guest. Colleagues are in a plain select and not a SearchableSelect, so that a phone needs no keyboard. The short lists are cards and not data tables, since their order is fixed. There are no uploads, since nothing has a photo.
