# Reviews

## 2027-01-09, of 3151b16

### What I tried
I read the server and the page, and then used the built program by HTTP and in Chromium, with scenes for the rules about time.
- **Handovers:** back and forth, with a 500-character note, a lost reply and a late request, after a quick undo and a late one, and either side of "Running long".
- **Callers:** a stranger, a clerk acting above their rank, and an attendant signing in on a clerk's browser. Seven sessions made 6,751 random calls at once, and the server was then killed and restarted. No call got a 500, no place or person had two sweeps, no line of a history changed, and nothing was lost.
- **The page:** double clicks, a record that changes under an open dialog or form, two clerks editing one report, other time zones, and the offer to log a wrong find.
- **Input:** blank and look-alike names, the years 0 and 9999, and odd page numbers. With 50,000 closed reports and 50,000 things, the two tables and the alerts each took 0.13 s or less.

I didn't try damaged data files, real mail or an upgrade.

### Bugs
**1. Someone can pass as a colleague by using a Greek or Cyrillic letter.**
- *Input:* Cleo is on the staff. Ann changes her name to "Ϲleo", whose first letter is the Greek U+03F9, and reports a find.
- *Right answer:* the name is refused. NOTES.md says that nobody takes someone else's name, whatever "its Greek and Cyrillic look-alikes". README.md's limit only let off other kinds of twin.
- *What it did:* it accepted the name. The history says "Ϲleo found it in Pool deck", for good, and Bo's picker for a handover has both "Cleo" and "Ϲleo". I couldn't tell them apart in a picture of the People screen.
- *Also accepted:* "Eνa" (U+03BD) and "Eѵa" (U+0475) beside Eva, "Lυis" (U+03C5) beside Luis, and "Viϲ" (U+03F2) and "Ѵic" (U+0474) beside Vic. So was a place "Ϲourt 1" beside "Court 1", which NOTES.md rules out too.

**2. A report can't be saved if one of its ticked places is retired while it's being typed.**
- *Input:* a clerk fills in "Report a missing item", and ticks Gym and Pool deck. Another clerk retires Gym. The first presses "Start the search".
- *Right answer:* she can save the report without Gym, and keep what she has entered. Refusing Gym is right, but she needs a way to untick it.
- *What it did:* Gym's checkbox vanished, and each press was refused with "Gym has been retired.", though only Pool deck showed as ticked. A reload emptied the form. A notice quoted the item's and the owner's names, but the time and the places were gone. Editing a report gets stuck in the same way, if Gym has just been ticked there.

### For the owner to decide
I saw each of these. They follow the rules as written, or are gaps that README.md or NOTES.md names, but each could hurt someone.
- **A thing can be thrown away while a wrong find hides its suggestion.** A gold ring on the shelf was suggested for a report, so disposing of it was refused. Once Ann reported finding a ring, disposing of it was accepted with no warning. Her find was then turned down, and the report was closed as not found. Should a find that's still waiting at the desk protect the thing too?
- **A handover drops the note for the desk.** Ann typed "Sauna was locked" there, and handed over to Bo, who finished. The desk said "Not in Gym", and the note was nowhere. The dialog gives no warning, and only afterward does a notice say that her text "may not have been saved".
- **A guest's name in a note can't be removed, and every attendant can read it.** Bo read "Ask Mrs Okafor, room 214" in an item's history. Ann had typed it as "A note for the desk", which sounds private. A find's "Where exactly?" is the same.
- **"Match a thing" lists only the latest 25 results, and doesn't say so.** With 40 pairs of goggles on the shelf, a search for "goggles" left out the oldest 15. A clerk could conclude that the guest's aren't there. The Shelf screen does page through them.
- **A colleague isn't asked, so a sweep can be parked with someone who is away.** Ann claimed two places in turn, and handed them to Bo and Cleo. Each is then off the ranking until its holder or a clerk acts. A colleague who is already searching was refused, which is the open question in NOTES.md.
- **"Take Gym back from Ann?" can take it from Bo.** If Ann hands over while that question is open, it still names her, and accepting it ends Bo's sweep. The ticket's case 7 allows that, but the clerk isn't told that someone new is searching.
- **A sweep's last line has the names from when its holder got it.** Ann claimed the Spa, and both were then renamed. The history read "Anna found it in Wellness", and after that "Ann finished a sweep of Spa", as if there were two people and two places.
- **"CIeo", with a capital I, is accepted beside Cleo,** as README.md says. That now matters more, since the picker for a handover has only names to go by.

## 2027-01-09, a second review, of fdd5515

The program is the same as above, so that review's bugs and questions still stand.

### What I tried
I read the server and the page, and used the built program by HTTP and in Chromium, where the first review hadn't.
- **Upgrades:** I built four earlier releases, filled each with random work, killed it, and started today's on its data. I also took one set of data through all five. No report, owner, history line or ranking changed, and none of 10,311 random changes got a 500. The last release refused today's data, as README.md says.
- **Data files:** each one cut short, emptied, removed or with a bit flipped, a linked folder, a missing one, and two servers on one. Each time it kept every report or refused to start, except with a journal that was cut short after a kill. It then starts without the later reports and says so in its log, which is the store's way.
- **Mail,** through a local relay: refused, deferred, a kill while one was waiting, 150 invitations in a row, and several forms of SITE_URL. Every invitation that the relay would take arrived, though the one across the kill took five minutes.
- **Accounts:** invitations that were repeated, withdrawn or disabled, two managers demoting each other at once 200 times, and an ADMIN_EMAIL that's already someone's. I also demoted and disabled a clerk with a page open, and pressed Back after signing out.
- **The page:** a find made offline and then a reload, canceled edits, a row that moves under a click, the hour that repeats when clocks go back, and long text at four widths. I also tried Turkish, Arabic and Hebrew.
- **Size:** with 30,300 reports, 6,000 sweeps and 2,000 things, the two tables, the board, the desk and the alerts each took 0.12 s or less.

I didn't try out/backup, mail over TLS, or a browser other than Chromium.

### Bugs
**1. A Turkish capital hides a suggestion, so the thing can be thrown away.**
- *Input:* Cleo reports "İpek eşarp" (a silk scarf, with U+0130), of kind Clothing, whose likely place is the Gym. Ann logs "Mavi ipek şal", of kind Clothing, found just now on the Pool deck, and finishes a sweep of the Gym.
- *Right answer:* the thing is suggested, since the kinds are the same and "İpek" is "ipek" with a capital. README.md says that words only have to be "spelled alike, apart from capitals". Closing the report as not found and disposing of the thing are then both refused, as they were for "Silk scarf" and "silk shawl".
- *What it did:* there was no suggestion, and both were accepted. "BİLEZİK" also shared no word with "bilezik", nor "KIRMIZI" with "kırmızı", though a search of the shelf found each.
- *Names too:* "ALİ" was accepted beside Ali, "IŞIK" beside Işık, and a place "KIR BAHÇESİ" beside "Kır Bahçesi". NOTES.md rules those out, whatever their capitals.

**2. The desk shows a guest's phone number backward if their name is in Arabic or Hebrew.**
- *Input:* a report's owner is "محمد العلي", with the contact "+971 50 123 4567" and no room. Bo finds the item, and Cleo opens the desk to let the owner know.
- *Right answer:* the number reads as it was entered, as it does on the item's page, and on the desk when there's a room.
- *What it did:* a picture of the desk's card reads "4567 123 50 971+". With "דנה לוי", "054 765 4321" read "4321 765 054", and with "ليلى", "050-123-4567" read "4567-123-050". Nothing shows that those two are wrong, so a clerk would dial them. The page's text is in the right order, so this only shows on screen.

**3. An invisible mark lets two places have the same name.**
- *Input:* there's a place called Spa. A clerk adds another, whose name is U+202E followed by "apS". This would have to be done on purpose.
- *Right answer:* it's refused. NOTES.md says that no two places have the same name, whatever their invisible marks, and a person's name can't have that mark.
- *What it did:* it was accepted, and the Places screen showed two rows that both read "Spa". "Spa" followed by the blank U+2800 was accepted too, and so was a name of only U+3164, which is invisible.

**4. A link in a place's tips pushes a searcher's screen off their phone.**
- *Input:* the Beach's "Where things turn up" is `Map: https://intranet.resort.example/housekeeping/maps/beach_north_2027.pdf`. Ann claims it, in Chromium as a phone of 390 by 800.
- *Right answer:* the link wraps, as one in an item's description does.
- *What it did:* the page became 500 wide. The link was cut off, the menu was below the bottom of the screen, and the dialog for a find ran off its right edge. Its buttons were still in view.

### For the owner to decide
I saw each of these, and no rule forbids them.
- **Someone who is disabled can come back by an invitation that they sent.** Mia, a manager, invited another address as a manager, and was then disabled. The link still worked, and the new account read a guest's details and disabled the manager who had disabled her. A clerk's invitation lasts in the same way. People shows it as "Invited", but not by whom. Should disabling someone end their invitations?
- **A clerk can enable an attendant whom a manager disabled.** NOTES.md only says that clerks invite and disable them.
- **A find is never compared with other reports.** Two guests each reported a "Black iPhone" in the Spa. Ann found one, reported it for the first, and finished. The second was closed as not found with no warning, while that phone was at the desk. The first was then closed as never collected, which doesn't put the phone on the shelf, so it's never suggested for anyone.
- **A new report is emptied if the clerk leaves it for a moment,** as she has to if the guest names a place that isn't listed yet. Nothing asked before she went to Places. On her return a notice quoted the text, but the time, the ticked places and "Urgent" were gone.
- **An invitation that bounces looks like one that was sent.** The relay refused the address, but the invitation was accepted as usual. Only the server's log says that it was given up.
- **"Match a thing" doesn't stop for an edit that's made while it's open.** Another clerk changed the description to "silver, not gold", behind the dialog. Cleo then picked a thing, and it was matched at the first press.
