# Notes

## Open questions
There are none.

## Rules that must always hold

### Who may do what
- Nobody sees anything without being invited and signing in.
- An **attendant** sees the board and the items, claims a place, reports finds, and finishes, leaves or hands over their own sweep. They also see the shelf, and log things.
- A **clerk** can do that too. Only a clerk records, edits, closes or reopens a report, asks for another look, keeps the list of places, or takes a place back from someone. Clerks invite attendants and disable them.
- Only a clerk sees suggestions, rules them out or matches a thing, or edits a thing, takes it off the shelf or puts it back.
- A **manager** can do all that a clerk can, and gives out roles.
- No invitation works after its sender is disabled or demoted, even if they're then enabled or promoted. It belongs to whoever sent its latest link. README.md gives the exception for older ones.
- An attendant never learns whose an item or a thing is, or how to reach them. So only clerks see the note that's left when a thing is taken off the shelf.

### Sweeps
- Each place has one searcher at a time.
- Each searcher has one place at a time.
- Whoever claims a place gets one list, of every missing item that still needs a search there.
- A list never grows. An item that's reported later needs a search of its own.
- A sweep counts only for items on the list that its searcher received.
- A sweep counts only once its searcher has finished it. One that's left or taken back counts for nothing.
- A sweep that began before an item was last seen doesn't count for that item.
- Nobody starts or finishes a sweep in someone else's name, and a sweep that has ended never changes.
- A sweep's searcher is whoever holds it now. Only they can hand it over, finish it or leave it.
- A sweep is only handed to a colleague, which is anyone else who has joined and isn't disabled. An attendant learns their names, and never their email addresses.
- A sweep that's handed over is still one sweep, with the list and the beginning that it had. It counts as a whole, or not at all.
- A find stays in its finder's name, and can't be undone once its sweep has been handed over, even if that's handed back.
- A history names everyone who held a sweep. Each handover is a line for every item that was on the list when the place was claimed, and the line for the sweep's end names whoever held it then.

### Items
- Finding an item takes it off every other place's list.
- An item that's found can't be found again by someone else, and nobody reports a find in someone else's name.
- If an item was taken off a list during a sweep, that sweep never counts for it, even if the item turns out to be missing after all. The exception is a finder who undoes their own find within two minutes.
- A sweep never counts for an item after its searcher undoes a find of it more than two minutes late. Each undo is timed from its own find, by the server's clock, and a quick one never restores a sweep that has stopped counting.
- The clerk is told that every likely place has been tried just when each of them has a sweep that counts.
- No report is closed as "not found" while a likely place is still untried.
- Every item has at least one likely place, and wasn't last seen in the future.
- A guest's contact reads on screen as it was entered. Beside a Hebrew or Arabic name, a contact, room, tag or time reads as it does beside a Latin one.
- No report is ever deleted, nor its owner's details, and nobody can erase or alter the record of who did what to it. Its lines keep the names that people and places had at the time.
- No likely place leaves a report without the history saying so, and whether it had been tried.
- A history never changes a line, quotes an item's name or description, or tells an attendant whose an item is.
- A closed report can't be edited, and reopening it puts it back as it was. Matching a thing to one that was closed as not found reopens it and finds its item in one step.
- Nobody takes a name that someone else has, or has done anything or been handed a sweep under, whatever its capitals, spacing or punctuation. Only some look-alike letters count as the same, and README.md gives that limit.
- No word in a new name for a person or a place mixes Latin letters with Greek or Cyrillic ones. An invisible mark doesn't end a word.

### The shelf
- Every thing was found in one of the resort's places, and not in the future. It can only be edited while it's on the shelf.
- No thing is ever deleted, nor a clerk's note. Each change to a thing is added to its history, whose lines never change, keep the names that people and places had at the time, and never quote its name or description.
- A thing on the shelf is suggested for a report just when all of these hold, and the pair isn't ruled out:
  - The item is missing, or was last closed as not found at most 30 days before the thing was found.
  - The thing was found no earlier than 24 hours before the item was last seen.
  - At least two of these are true: their kinds are the same, their names share a word, and the thing was found in one of the likely places.
- Suggestions change no list, sweep or ranking.
- Nobody closes a report as not found, or disposes of a thing, while it has a suggestion.
- Nor is a thing disposed of while it would be suggested if a find or a match at the desk were turned down. That ends when the report is marked returned or never collected.
- A pair stays ruled out until the thing is edited, or an edit of the report starts its search over.
- A thing is matched to at most one report, and a report to at most one thing.
- Only a thing on the shelf is matched, and only to a report that's missing or closed as not found. A match is a find in the clerk's name. It's part of no sweep, and nobody can undo it.
- A matched thing never leaves except with its report, or back to the shelf. If it's the wrong item it goes back, the pair is ruled out, and the item is missing.
- Matching and ruling out go in both histories, by tag and number.

### The board
- Free places are ranked by how many open searches a sweep would advance, with the most first.

## Other rules that a user would notice
- Ties on the board go to the place with more urgent items, then to the one whose oldest report has waited longest, and then by name. Urgency does no more than that.
- A place with nothing to look for can't be claimed.
- A claim never lapses. A sweep is marked as running long an hour after it was claimed or last handed over, and a clerk can take the place back. The board lists the sweeps under way by that same time, with the earliest first.
- A sweep can't be handed to a colleague who is already searching. They're still in the picker, which gives only names, and the refusal says where they are.
- A colleague isn't asked before they're handed a sweep. Their notice shows on whichever screen they have open. In case they had none open, it also shows whenever they open or reload the app while they hold that sweep.
- A handover's note may be blank. Everyone can read it, in the histories and on the sweep's page, which has only the latest. A note that was typed for the desk isn't saved by a handover, and the page says so.
- Outside a history, a sweep that was handed over goes by its last searcher, as in "Searched by Bo". It keeps the name that they had when they were handed it.
- The clerk is told in the app, by a count in the menu, a notice and a list at the desk. No mail is sent for it.
- Anyone can report a missing item found in any place, whether or not it's on their list.
- A searcher's note goes to the desk whether they finish the sweep or leave it.
- A search of the items for a tag, such as #12, matches that whole tag. Plain digits match any part of one.
- A finder can undo a find until their sweep ends or is handed over. After that only a clerk can reopen the search.
- After a late undo the item is missing again, but stays off the finder's list. That list and the item's history both say why. An undo that an earlier release recorded is a slip, however late it was.
- When a find turns out to be the wrong item, the sweep that made it doesn't count for that item. Earlier sweeps still do.
- A clerk can ask for another look in one place or in all of them. Sweeps so far, including one that's under way, then stop counting for that item.
- Editing an item's name or description asks for another look everywhere, unless the clerk says that it's a small correction. Changing its kind doesn't.
- An edit's line names each place that was added or dropped, and says whether a dropped one had been tried just before. A sweep that's still under way isn't a try, and nor is the sweep that made a find which is waiting at the desk.
- That line also gives the old and new "last seen", in the reader's time zone, and says whether a change of wording kept the sweeps or started the search over. Any other edit reads "edited the report", as do those from before these details were saved, unless they started the search over.
- A found item stays at the desk until a clerk marks it returned, never collected or the wrong item.
- Before a withdrawn report is reopened, the page warns that its earlier sweeps will still count, and that something lost again needs a new report. The clerk can go ahead or cancel. Other closed reports reopen at once.
- A history lists each sweep that has ended, and says beside a finished one whether it counts for the item today.
- The numbers in a contact or a room are drawn from left to right in the order that they were typed, even if it has Hebrew or Arabic words, Arabic digits or direction marks. Notes, descriptions and a form's fields are drawn as the browser likes.
- Guests' details are kept for good, even after a report is closed.
- There's no limit on one person's calls. Each sweep and each handover is kept, with who made it, and a clerk can disable someone who piles them up.
- I, İ, ı and i count as one letter in the words of a suggestion, and in the names of people and places. Two people whose names already differed only in those each keep their own spelling. If they've signed with it, they can go back to it while nobody else has the name.
- No two people share a name, so a second Maria adds an initial, even if the first has left. Any who already shared one keep it.
- People choose their own name, and can change it or go back to an old one. A name needs a letter or a digit, and can't have the invisible marks that change the direction of text.
- In a name, only a space, punctuation or a symbol ends a word, so "SPA-центр" is accepted. A person or a place that already has a name with a mixed word keeps it, but can't go back to it after a change.
- A manager who is added by ADMIN_EMAIL is called Manager, or else Manager 2 and so on.
- Removing a place from a report doesn't take the item off a list that someone already holds.
- Disabling someone frees the place that they were searching.
- An invitation that's withdrawn with its sender leaves People, and frees its address and its name. Nobody is told. A new link that the invitee asks for doesn't change whose it is.
- A retired place can't be added to a report, but stays on the board while an item still needs it.
- No two places have the same name, whatever their capitals, spacing or invisible marks, or the look-alike letters that README.md describes. Punctuation counts. Any that were already alike keep their names.
- What the first release recorded had no names saved with it, so it keeps those that people and places have when a later release first starts.
- A thing whose time is left blank was found now, by the server's clock. It can be logged in a retired place.
- The shelf's table has the things on the shelf first, however it's sorted, and then the latest found. A search covers names, descriptions and places, and not clerks' notes. A tag such as H12 matches whole, and plain digits match any part of one.
- A thing's history says whether an edit changed its name, kind or description, and gives the old and new place and time. A save that changes nothing isn't an edit.
- The note on taking a thing off the shelf may be blank. A thing that can't be disposed of can still be given to its owner, or marked as logged by mistake.
- A thing that's kept because of a find at the desk isn't shown as a suggestion, and can't be ruled out for that report. The refusal to dispose of it gives the number of each such report.
- Suggestions with all three signs come first, and then the latest found or the oldest report. Things that were found at the same moment are in order of tag.
- A thing that was found before its report was closed as not found is suggested for it, however much later it's logged, edited or put back.
- Attendants read the same histories as clerks, so they can tell afterward that a pair was ruled out, though never that one is suggested now.
- Asking for another look, putting a thing back and reopening a report all leave a pair ruled out. A clerk can still match it.
- The desk lists each report that has a suggestion, and a notice says when one is added. A report that has also run out of places is in both lists, and counts once in the menu.
- A thing that isn't suggested is matched from the report's page. A match's place is where the thing was found, and its time is when it was matched.
- "Returned" and "never collected" close a matched thing with its report, and Reopen brings both back, still matched.
- When a clerk turns down a find that wasn't a match, the page offers to log it, already ruled out for that report. The form starts with the report's kind, and the find's place and time.
