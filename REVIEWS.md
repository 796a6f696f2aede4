# Reviews

## 2027-01-09, at a7ca959 (after Undo)

I found one small bug, on the page. No table was ever unmixed, and every Undo gave back the right seats.

### What I tried

All of it was on the built server, with a local mail relay, and with Chromium for the page.

- About 2,300 random nights of postings, offers, Accepts and 4,000 Undos, against a model of my own and a search of every lineup, for up to four posted places. The only differences were in the order of two postings made within milliseconds, and they went once I spaced the requests.
- About 90,000 larger boards, most with seven or more posted places. Each lineup was mixed, and left no place that an unused offer could cover directly.
- 100 tables with up to 200 posted places, and up to 1,000 reserves. The server took under a second for the board, the page took 1.5 s with 200 places, and Undo worked after a kill. A door list of 200 prints whole.
- Strangers and volunteers on the clerks' routes, eight Undos at once, two clerks disabling each other, double clicks, and screens that change before the press.
- Odd names, addresses, dates and time zones, and a relay that refuses or puts off some recipients.

I didn't try the one-hour limits on a real clock, backups, or an upgrade from an earlier release.

### Bugs

**1. "Post it for cover" posts whoever has since been given the seat, and that can end Undo for good.**

- **Input:** The tables are Dan with Ray, Dee with Rita, and Don with Uma. Names that begin with the same letter share an affiliation. Dan has posted, and Rex has offered for any place. Don phones, so a clerk opens Don's seat at Table 3. While that dialog is open, a second clerk accepts Rex for Dan, which moves Don to Table 1 and seats Rex at Table 3. Three seconds later, the first clerk presses "Post it for cover".
- **Right answer:** The press is stopped, so that the clerk can look again, since they opened the dialog for Don. "Empty this seat", in the same dialog after the same change, is stopped with "this has changed since you opened it".
- **What it did:** The dialog's heading turned to "Rex's seat", and the button stayed where it was. The press posted Rex's place, with no question or warning. Every free reserve and the other clerk were mailed "Rex can't come", and Don's place wasn't posted. The Accept's Undo went, and taking the posting back didn't bring it back.

### For the owner to decide

I saw each of these. The notes allow them or don't say, but they could hurt someone.

1. **Should a counter whom Undo puts back be warned of a new day or venue?** Dan was released and told so, the count moved to another day and venue, and the clerk pressed Undo. His letter has the new ones at its foot, but doesn't say that they changed. The clerk's list says only "Dan is at Table 1", so someone who is phoned may never hear. The same goes for a reserve who is accepted after the venue has changed.
2. **Should the clerk be warned that a new time empties Undo of its offers?** Once an Accept has ended every offer, the edit form drops its warning about offers. After a new day, Undo then posts Dan's place with none, and no reserve is asked. This bears on the first open question in NOTES.md.
3. **Should a reserve be told when Undo revives their offer?** Dot offered for Dan and for any place, and Dave was accepted. She withdrew the only offer that her screen still showed. Undo brought back the other without mailing her, as the ticket asks, and the clerk could seat her.
4. **Should the town have one time zone?** A count takes the planning device's, which no screen shows or changes. With one count planned in New York time and one in UTC, Dan was seated at both, and his screen gave both as May 4, 8:00 PM to 11:00 PM. By those hours, the second would also be over before the town had begun it.
5. **Should a draft hide an offer at a published count?** Seating Dot in a draft for the same hours took her offer off the board, which then had none for that place, and didn't say why.
6. **Should reserves who have offered hear that the count is canceled?** Only its counters are mailed.
7. **Should a letter give the end time?** Moving the end from 11 PM to 2 AM mails "The time or the venue has changed", above the same start and venue as before.
8. **Are O'Neil, O´Neil and O\`Neil one name?** The roster takes all three, so one person could be listed, and then seated, twice.

## 2027-01-09, at 8bf4d4b (a second look)

I found one more small bug, which loses only empty tables. The code is the same as in the review above, so its bug and its questions still stand.

### What I tried

I looked where that review didn't, mostly on the built server, with a local mail relay and Chromium.

- Undo on a real clock, with a 90-second outage. It worked at 59½ minutes. Just past 60 it had left the open screen, and was refused. An open screen also caught up after the outage, and when its count ended.
- Upgrades from 961d036 (the first version) and 243868a (before Undo), with letters waiting and a tab open. Seats, postings, offers, notices and history were kept, the letters went, and Accept and Undo worked.
- Accounts: one address spelled in many ways, 300 invitations in a row, replaced links, an expired invitation (in a scene), an address given to someone else, and a new ADMIN_EMAIL.
- The page: abandoned and conflicting edits, the keyboard, a list that changes under it, going offline, nine windows, Back after signing out, a session that ends under a dialog, and all 320 offers of a large board on a phone.
- Every time zone that Chromium lists, control characters in a letter, a restart while the relay is down, and 150 counts with 600 volunteers.

I couldn't try `out/backup`, since this machine's toolchain lacks the program that it needs. I didn't watch a reason being deleted on a real clock.

### Bugs

**1. "Add a table" can remove tables, and so can "Remove Table 2" remove others.**

- **Input:** A count has one table, and two clerks have it open. The first loses their connection and presses "Add a table", and their page says that it's waiting. The second presses "Add a table" four times, which makes five. A few seconds later the first clerk's connection comes back.
- **Right answer:** Six tables, or else five and "this has changed since you opened it", as a late change to a seat gets. A press that adds a table should never take any away.
- **What it did:** The count was left with two tables, and neither clerk's screen had a warning. In the same way, a late "Remove Table 2" at a count that had grown from two tables to six removed Tables 2 to 6. Only empty tables go, so nobody loses a seat.

### For the owner to decide

I saw each of these. The notes allow them or don't say, but they could hurt someone.

1. **Should "Fill empty seats" pass over someone whom the clerk has just released?** Dan hadn't posted, and the clerk emptied his seat at a published count and pressed Fill. It gave Dan the seat again, though other reserves fitted. He was mailed "you needn't come" and then "You're seated at Table 1". Fill doesn't ask first, and has no Undo.
2. **Should Fill spare a reserve whom a posted place needs?** Dot's was the only offer for Dan's place. Fill gave her an empty seat that Dave would have fitted, which left Dan's place with no offer.
3. **Should the clerk's list say that an undone counter's place is posted again?** After Undo, Dee, who is phone only, is listed just as "is at Table 2". The ticket's "posted again, and is theirs until it's covered" is only in the letter, which she doesn't get.
4. **Should a counter be told that their posting has followed the count to a new day?** Dan posted for June 1, and the count moved to August 8. The reserves were mailed "Dan can't come" for August 8. His own letter said only that he's at Table 1 and that the time or venue has changed, so he has no prompt to take it back.
5. **Should a reserve be able to withdraw an offer while they're seated elsewhere?** Dave offered for any place, and was then seated at an overlapping count. His screen lost the offer and its Withdraw. When that count was canceled, his offer was back on the board, and his only letter was about the canceling.
6. **Should disabling a clerk end the invitations that they sent?** A deputy invited another address as a clerk, and was disabled. The link still worked, and the new account could read every affiliation. The Clerks screen lists an invitation, but not who sent it.
7. **Should canceling say who has to be phoned?** It says "Its counters will be told not to come", even if they're all phone only and nobody is mailed. They're listed under the tables, but the count moves to "Over", where nothing shows that anyone is still to hear.
8. **Should "Still to hear" outlast a count that was brought forward?** A count on June 1 was moved to today. Once it had ended, Ray, who was never told and still expects June 1, was gone from the list.
