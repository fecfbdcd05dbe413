# Reviews

## 2027-01-09, of 3151b16

### What I tried
I read the server and the page, and then used the built program by HTTP and in Chromium, with scenes for the rules about time.
- **Handovers:** back and forth, with a 500-character note, a lost reply and a late request, after a quick undo and a late one, and either side of "Running long".
- **Callers:** a stranger, a clerk acting above their rank, and an attendant signing in on a clerk's browser. Seven sessions made 6,751 random calls at once, and the server was then killed and restarted. No call got a 500, no place or person had two sweeps, no line of a history changed, and nothing was lost.
- **The page:** double clicks, a record that changes under an open dialog or form, two clerks editing one report, other time zones, and the offer to log a wrong find.
- **Input:** blank and look-alike names, the years 0 and 9999, and odd page numbers. With 50,000 closed reports and 50,000 things, the two tables and the alerts each took 0.13 s or less.

I didn't try damaged data files, real mail or an upgrade.

### Bugs
**1. Someone can pass as a colleague by using a Greek or Cyrillic letter.**
- *Input:* Cleo is on the staff. Ann changes her name to "Ϲleo", whose first letter is the Greek U+03F9, and reports a find.
- *Right answer:* the name is refused. NOTES.md says that nobody takes someone else's name, whatever "its Greek and Cyrillic look-alikes". README.md's limit only let off other kinds of twin.
- *What it did:* it accepted the name. The history says "Ϲleo found it in Pool deck", for good, and Bo's picker for a handover has both "Cleo" and "Ϲleo". I couldn't tell them apart in a picture of the People screen.
- *Also accepted:* "Eνa" (U+03BD) and "Eѵa" (U+0475) beside Eva, "Lυis" (U+03C5) beside Luis, and "Viϲ" (U+03F2) and "Ѵic" (U+0474) beside Vic. So was a place "Ϲourt 1" beside "Court 1", which NOTES.md rules out too.

**2. A report can't be saved if one of its ticked places is retired while it's being typed.**
- *Input:* a clerk fills in "Report a missing item", and ticks Gym and Pool deck. Another clerk retires Gym. The first presses "Start the search".
- *Right answer:* she can save the report without Gym, and keep what she has entered. Refusing Gym is right, but she needs a way to untick it.
- *What it did:* Gym's checkbox vanished, and each press was refused with "Gym has been retired.", though only Pool deck showed as ticked. A reload emptied the form. A notice quoted the item's and the owner's names, but the time and the places were gone. Editing a report gets stuck in the same way, if Gym has just been ticked there.

### For the owner to decide
I saw each of these. They follow the rules as written, or are gaps that README.md or NOTES.md names, but each could hurt someone.
- **A thing can be thrown away while a wrong find hides its suggestion.** A gold ring on the shelf was suggested for a report, so disposing of it was refused. Once Ann reported finding a ring, disposing of it was accepted with no warning. Her find was then turned down, and the report was closed as not found. Should a find that's still waiting at the desk protect the thing too?
- **A handover drops the note for the desk.** Ann typed "Sauna was locked" there, and handed over to Bo, who finished. The desk said "Not in Gym", and the note was nowhere. The dialog gives no warning, and only afterward does a notice say that her text "may not have been saved".
- **A guest's name in a note can't be removed, and every attendant can read it.** Bo read "Ask Mrs Okafor, room 214" in an item's history. Ann had typed it as "A note for the desk", which sounds private. A find's "Where exactly?" is the same.
- **"Match a thing" lists only the latest 25 results, and doesn't say so.** With 40 pairs of goggles on the shelf, a search for "goggles" left out the oldest 15. A clerk could conclude that the guest's aren't there. The Shelf screen does page through them.
- **A colleague isn't asked, so a sweep can be parked with someone who is away.** Ann claimed two places in turn, and handed them to Bo and Cleo. Each is then off the ranking until its holder or a clerk acts. A colleague who is already searching was refused, which is the open question in NOTES.md.
- **"Take Gym back from Ann?" can take it from Bo.** If Ann hands over while that question is open, it still names her, and accepting it ends Bo's sweep. The ticket's case 7 allows that, but the clerk isn't told that someone new is searching.
- **A sweep's last line has the names from when its holder got it.** Ann claimed the Spa, and both were then renamed. The history read "Anna found it in Wellness", and after that "Ann finished a sweep of Spa", as if there were two people and two places.
- **"CIeo", with a capital I, is accepted beside Cleo,** as README.md says. That now matters more, since the picker for a handover has only names to go by.
