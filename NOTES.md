# Notes

## Open questions
There are none.

## Rules that must always hold

### Who may do what
- Nobody sees anything without being invited and signing in. No invitation works after whoever sent its latest link is disabled or demoted, even if they're then enabled or promoted. README.md's limits give the exception for older ones.
- An **attendant** sees the board, the items and the shelf. They claim a place, report finds, log things, and finish, leave or hand over their own sweep.
- A **clerk** can do that too. Only a clerk records, edits, closes or reopens a report, asks for another look, keeps the list of places, or takes a place back. Only a clerk sees suggestions, rules them out, or matches, edits, takes off or puts back a thing. Clerks invite attendants and disable them.
- A **manager** can do all that a clerk can, and gives out roles.
- An attendant never learns whose an item or a thing is, how to reach them, or a colleague's email address. So only clerks see the note that's left when a thing is taken off the shelf.

### Sweeps
- Each place has one searcher at a time, and each searcher has one place.
- Free places are ranked by how many open searches a sweep would advance, with the most first.
- Whoever claims a place gets one list, of every missing item that still needs a search there. It never grows.
- A sweep counts for an item only if its searcher finished it, the item was on its list, and it began no earlier than the item was last seen. One that's left or taken back counts for nothing.
- A sweep's searcher is whoever holds it now. Only they can finish it, leave it or hand it over, and nobody starts one in another's name. A sweep that has ended never changes.
- A sweep is only handed to someone else who has joined and isn't disabled. It's still one sweep, with the list and the beginning that it had, and it counts as a whole or not at all.

### Items
- Every item has at least one likely place, and wasn't last seen in the future.
- Finding an item takes it off every other place's list, and nobody else can then find it. A find is always in its finder's own name.
- A sweep never counts for an item that was taken off its list, even if the item is missing after all. Nor does it count for an item that it found wrongly, though earlier sweeps still do.
- A finder can undo a find until their sweep ends or is handed over, even if it's handed back. After that only a clerk can turn the find down. If it's undone within two minutes of that find, by the server's clock, the sweep still counts, unless it had already stopped counting. Any later, the item stays off the finder's list, and the sweep never counts for it.
- The clerk is told that every likely place has been tried just when each of them has a sweep that counts. No report is closed as not found before that, or while it has a suggestion.
- A closed report can't be edited, and reopening it puts it back as it was.
- A guest's contact reads on screen as it was entered, with its numbers from left to right, whatever its words, digits or direction marks. So does a room. Beside a Hebrew or Arabic name, a contact, room, tag or time reads as it does beside a Latin one.

### The shelf
- Every thing was found in one of the resort's places, and not in the future. It can only be edited while it's on the shelf.
- A thing on the shelf is suggested for a report just when the pair isn't ruled out and all of these hold. Suggestions change no list, sweep or ranking.
  - The item is missing, or was last closed as not found at most 30 days before the thing was found, or at any time after.
  - The thing was found no earlier than 24 hours before the item was last seen.
  - At least two of these are true: their kinds are the same, their names share a word, and the thing was found in one of the likely places.
- No thing is disposed of while it has a suggestion, or would have one if a find or a match at the desk were turned down. That ends when the report is marked returned or never collected. The thing can still be given to its owner, or marked as logged by mistake.
- A pair stays ruled out just until the thing is edited, or an edit of the report starts its search over. A clerk can still match it.
- A thing is matched to at most one report, and a report to at most one thing. The thing has to be on the shelf, and the report missing or closed as not found, in which case the match reopens it. A match is a find in the clerk's name. It's part of no sweep, and nobody can undo it.
- A matched thing is closed and reopened with its report, and otherwise only leaves as the wrong item. It then goes back on the shelf, the pair is ruled out, and the item is missing.

### Histories
- No report, thing, owner's details or clerk's note is ever deleted.
- Each change to a report or a thing is added to its history, and matching and ruling out go in both, by tag and number. No likely place leaves a report without the history saying so, and whether it had been tried.
- A history names everyone who held a sweep. Each handover is a line for every item that was on the list when the place was claimed, and the line for the sweep's end names whoever held it then.
- A line is never erased or altered, and keeps the names that people and places had at the time. It never quotes the name or description of an item or a thing.

### Names
- Nobody takes a name that someone else has, or has done anything or been handed a sweep under, even if they've left. No two places have the same name.
- Two names are the same if they differ only in capitals, spacing, invisible marks, or a short list of Greek and Cyrillic letters that look Latin. Punctuation counts for places, and not for people. I, İ, ı and i are one letter, as they are in a suggestion's words.
- No word in a new name mixes Latin letters with Greek or Cyrillic ones. Only a space, punctuation or a symbol ends a word, so "SPA-центр" is accepted.

## Other rules that a user would notice

### The board and sweeps
- Ties on the board go to the place with more urgent items, then to the one whose oldest report has waited longest, and then by name. Urgency does no more than that.
- A place with nothing to look for can't be claimed. A retired place can't be added to a report, but stays on the board while an item needs it, and a thing can be logged there.
- A claim never lapses, though disabling someone frees their place. A sweep is marked as running long an hour after it was claimed or last handed over. The board lists the sweeps under way by that same time, with the earliest first.
- The picker for a handover has every colleague's name. One who is already searching is refused, and the refusal says where they are. A colleague gets a notice on whichever screen they have open, and whenever they open the app while they hold that sweep. Outside a history, the sweep then goes by their name.
- A searcher's note goes to the desk whether they finish the sweep or leave it, but a handover doesn't save it, and the page says so. A handover has its own note, which may be blank. That's in the histories, and the latest is on the sweep's page.

### Reports and the desk
- Anyone can report a missing item found in any place, whether or not it's on their list. It stays at the desk until a clerk marks it returned, never collected or the wrong item.
- A clerk can ask for another look in one place or in all of them. Sweeps so far, including one that's under way, then stop counting for that item. Editing its name or description does that everywhere, unless the clerk says that it's a small correction. Changing its kind doesn't.
- Removing a place from a report doesn't take the item off a list that someone already holds.
- Before a withdrawn report is reopened, the page warns that its earlier sweeps will still count, and that something lost again needs a new report. Other closed reports reopen at once.
- The desk also lists each report that has a suggestion, and a notice says when one is added. A report that's in two of its lists counts once in the menu.
- In a search of the items or the shelf, a tag such as #12 or H12 matches whole, and plain digits match any part of one.

### The shelf
- A thing whose time is left blank was found now, by the server's clock.
- The shelf's table has the things on the shelf first, however it's sorted, and then the latest found. A search covers names, descriptions and places, and not clerks' notes, which may be blank.
- Suggestions with all three signs come first, and then the latest found or the oldest report. Things that were found at the same moment are in order of tag.
- A suggestion that a find at the desk is hiding isn't shown, and can't be ruled out. The refusal to dispose of the thing gives the number of each such report.
- A match's place is where the thing was found, and its time is when it was matched.
- When a clerk turns down a find that wasn't a match, the page offers to log it, already ruled out for that report. The form starts with the report's kind, and the find's place and time.

### Histories
- A history lists each sweep that has ended, and says beside a finished one whether it counts for the item today. After a late undo, it and the finder's list both say why the sweep doesn't. An undo that an earlier release recorded is never late.
- An edit's line names each place that was added or dropped. A dropped place wasn't tried if its sweep was still under way, or made a find that's waiting at the desk. The line gives the old and new "last seen", in the reader's time zone, and says whether new wording kept the sweeps. Any other edit reads "edited the report", as do those from before these details were saved, unless they started the search over.
- A thing's history says whether an edit changed its name, kind or description, and gives the old and new place and time. A save that changes nothing isn't an edit.
- Attendants read the same histories as clerks. So they can tell that a pair was matched or ruled out, though never that one is suggested now.
- What the first release recorded has the names that people and places had when a later release first started.

### People and names
- People can change their own name, or go back to an old one. A name needs a letter or a digit, and can't have the invisible marks that change the direction of text. A manager who is added by ADMIN_EMAIL is called Manager, or else Manager 2 and so on.
- A name from an earlier release can be kept, even if it's shared or has a mixed word. Nobody can go back to a mixed one after a change. Two people whose names differed only in I, İ, ı and i each keep their own spelling, and if they've signed with it, they can go back to it while nobody else has the name.
- An invitation that's withdrawn with its sender leaves People, and frees its address and its name. Nobody is told, and those who have joined stay. A new link that the invitee asks for doesn't change whose it is.
