# Reviews

## 2027-01-09, at a7ca959 (after Undo)

I found one small bug, on the page. No table was ever unmixed, and every Undo gave back the right seats.

### What I tried

All of it was on the built server, with a local mail relay, and with Chromium for the page.

- About 2,300 random nights of postings, offers, Accepts and 4,000 Undos, against a model of my own and a search of every lineup, for up to four posted places. The only differences were in the order of two postings made within milliseconds, and they went once I spaced the requests.
- About 90,000 larger boards, most with seven or more posted places. Each lineup was mixed, and left no place that an unused offer could cover directly.
- 100 tables with up to 200 posted places, and up to 1,000 reserves. The server took under a second for the board, the page took 1.5 s with 200 places, and Undo worked after a kill. A door list of 200 prints whole.
- Strangers and volunteers on the clerks' routes, eight Undos at once, two clerks disabling each other, double clicks, and screens that change before the press.
- Odd names, addresses, dates and time zones, and a relay that refuses or puts off some recipients.

I didn't try the one-hour limits on a real clock, backups, or an upgrade from an earlier release.

### Bugs

**1. "Post it for cover" posts whoever has since been given the seat, and that can end Undo for good.**

- **Input:** The tables are Dan with Ray, Dee with Rita, and Don with Uma. Names that begin with the same letter share an affiliation. Dan has posted, and Rex has offered for any place. Don phones, so a clerk opens Don's seat at Table 3. While that dialog is open, a second clerk accepts Rex for Dan, which moves Don to Table 1 and seats Rex at Table 3. Three seconds later, the first clerk presses "Post it for cover".
- **Right answer:** The press is stopped, so that the clerk can look again, since they opened the dialog for Don. "Empty this seat", in the same dialog after the same change, is stopped with "this has changed since you opened it".
- **What it did:** The dialog's heading turned to "Rex's seat", and the button stayed where it was. The press posted Rex's place, with no question or warning. Every free reserve and the other clerk were mailed "Rex can't come", and Don's place wasn't posted. The Accept's Undo went, and taking the posting back didn't bring it back.

### For the owner to decide

I saw each of these. The notes allow them or don't say, but they could hurt someone.

1. **Should a counter whom Undo puts back be warned of a new day or venue?** Dan was released and told so, the count moved to another day and venue, and the clerk pressed Undo. His letter has the new ones at its foot, but doesn't say that they changed. The clerk's list says only "Dan is at Table 1", so someone who is phoned may never hear. The same goes for a reserve who is accepted after the venue has changed.
2. **Should the clerk be warned that a new time empties Undo of its offers?** Once an Accept has ended every offer, the edit form drops its warning about offers. After a new day, Undo then posts Dan's place with none, and no reserve is asked. This bears on the first open question in NOTES.md.
3. **Should a reserve be told when Undo revives their offer?** Dot offered for Dan and for any place, and Dave was accepted. She withdrew the only offer that her screen still showed. Undo brought back the other without mailing her, as the ticket asks, and the clerk could seat her.
4. **Should the town have one time zone?** A count takes the planning device's, which no screen shows or changes. With one count planned in New York time and one in UTC, Dan was seated at both, and his screen gave both as May 4, 8:00 PM to 11:00 PM. By those hours, the second would also be over before the town had begun it.
5. **Should a draft hide an offer at a published count?** Seating Dot in a draft for the same hours took her offer off the board, which then had none for that place, and didn't say why.
6. **Should reserves who have offered hear that the count is canceled?** Only its counters are mailed.
7. **Should a letter give the end time?** Moving the end from 11 PM to 2 AM mails "The time or the venue has changed", above the same start and venue as before.
8. **Are O'Neil, O´Neil and O\`Neil one name?** The roster takes all three, so one person could be listed, and then seated, twice.
