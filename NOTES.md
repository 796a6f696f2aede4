# Notes

A *count* is one sitting, with numbered tables of two. A volunteer who has a seat at it is a
*counter*, and any other active volunteer is a *reserve* for it. A *lineup* covers several posted
places in one change.

## Rules that must always hold

1. At a count that isn't over, no table has two people of one affiliation, and nobody has two seats
   there or a seat at another such count whose hours overlap. That covers every arrangement and
   lineup, shown or accepted, seating by hand, Undo, and correcting someone's affiliation.
2. Everyone who has a seat at a count that isn't over is on the roster, and hasn't retired.
3. Once a count is over, its seating stays as it was.
4. While any count isn't over, no count is planned in a time zone that none of those has.
5. Only a clerk changes the roster or who sits where, and that includes Undo. A counter who has posted
   their place keeps it, and stays responsible for it, until a clerk accepts cover or reseats them.
6. A clerk's press acts on the people and tables that they were shown, or changes nothing. So an
   Accept changes every seat that it showed and no other, and Undo gives back just those seats, once.
7. Whatever moves nobody is listed ahead of whatever does, in a place's list and among lineups.
8. A move takes exactly one other counter to another table, where they get a released seat. Only a
   lineup has several moves.
9. Each counter whom an Accept releases is matched by a different reserve, whose standing offer covers
   their place.
10. Nobody posts a place, makes an offer or takes one back in someone else's name, except a clerk.
11. No offer stands, or is accepted, for any time that its reserve didn't agree to.
12. Nobody is seated from an offer, or put back by Undo, without a warning if the time or venue has
    changed since.
13. Only clerks see other people's affiliations. A volunteer sees just their own.
14. No mail about a count goes to a volunteer or a clerk who hasn't chosen a password.
15. No reason for being away stays saved once its count has been over for an hour of the server's
    running.
16. Nobody becomes a clerk by an invitation whose saved sender has since been disabled.

## Who may see and do what

- **A visitor** can only sign in, or choose a password by a mailed link. Nobody joins uninvited.
- **A volunteer** sees each published count, their own table and partner, their own affiliation, and
  whose places are posted, but not who else has offered. They post their own place, offer to cover
  someone else's or any place, and take either back. Their screen never shows the whole seating plan,
  a lineup, or how an offer fits, even their own, since affiliations could be worked out from those.
- **A clerk** sees everything. They keep the roster, plan counts, seat the counters, accept cover
  or undo that, and record a posting or an offer for someone who phones. They can invite and disable
  other clerks. A clerk's account isn't on the roster, and can't be seated.

## Other rules that people will notice

- "Unaffiliated" is an affiliation, so two unaffiliated people can't share a table.
- The ranking only orders the list. A clerk may accept a move though another reserve fits directly.
- A counter who is moved is told, and isn't asked.
- In a place's own list, nobody is moved for a reserve who fits directly. Among equals, the earlier offer comes first, and among one offer's moves, the nearest table, and then the lower-numbered one. Only an offer's best move shows until the clerk asks for the others.
- A counter who has posted their own place is never the one who moves, but still counts as a partner.
- With only two affiliations, no move ever helps, unless a counter is alone at their table.
- A reserve may offer for several places. All of their offers at a count end when they're seated there.
- A reserve may offer for any place at a published count, even before one is posted. That counts as an offer for each place that's posted, now or later, dated from when it was made, and it outlasts a posting that's taken back or covered. Otherwise it follows the rules for other offers. The clerk sees these offers even while nothing is posted, and can record one for any reserve who has no seat during those hours.
- Someone who has offered for a place both ways is listed there once, by the earlier offer. Withdrawing one leaves the other, and the Withdraw in a place's list is for the offer by name.
- An offer for one place ends when its posting is taken back. All offers end when the count gets a new day, an earlier start or a later end, even one that it had before. Shorter hours, or a new venue, title or note, leave them standing in their order. Where there are offers, the clerk's form says so.
- A posting outlasts a new time. After a change of the kind that ends offers, if any place is posted, one letter goes to each reserve who is free at the new time, and to anyone whose offer has just ended. It gives the new time, names the posted places, and says to offer again. If nothing is posted, only those whose offer for any place has ended get one.
- Nothing prompts the clerk to tell a reserve who isn't online that their offer has ended. If they're free, they're back among the "Reserves to phone".
- Posting a place ends that counter's own offers at counts that overlap it.
- "Post it for cover" is stopped once if that seat has changed hands since the clerk opened it, even if its counter has only moved.
- A clerk can release a counter without cover, by emptying or reassigning their seat. That closes the posting.
- Someone who is released after posting is excused, unless the day changes. Anyone who has posted or is excused isn't asked to cover, or used to fill seats, at that count or at any that overlaps it, even if theirs is canceled. They may still offer.
- A reason for being away is shown only to clerks, and is deleted when the posting closes, when its count is canceled, or else within an hour of the count's end. Whoever posted still counts as away during those hours.
- A volunteer may post one place, offer for one place, or offer for any place, five times each, since each time sends mail. An offer that a new time ended still counts. After that they phone the clerk, who has no limit.
- Every free reserve who is online is mailed about a posting, whether they'd fit or not. Clerks are mailed about postings and offers.
- A counter is told when they're seated, moved or released, or when their count is canceled or gets a new time or venue. They stay on the clerk's list until they confirm, or a clerk has told them. A new partner just shows on their screen.
- A reserve who is seated in any way, with an offer standing at that count, is warned as its counters were if its day, hours or venue has changed since their latest such offer. That's in their one letter, on their screen and in the clerk's list. A change counts even if it was changed back, but not if an earlier release saved it. An offer that Undo brings back keeps its age, and so does one that's made again while it stands.
- Someone who has been invited, and hasn't chosen a password, is "Invited" on the roster. They're mailed only their invitation and links for a password, and what they miss isn't sent later. They can be seated and count as a reserve, and on the list of people to tell they're marked and ordered as "Phone only". Once they choose a password they're "Online", and see any notice that's still unheard.
- Disabling a clerk withdraws every unused invitation to be a clerk that they were the last to send, and any whose sender isn't known because an earlier release saved it. Enabling them brings none back.
- An affiliation can't be corrected to a partner's. The clerk reseats one of the two first.
- A new count takes the time zone of the soonest count that isn't over, drafts included, and only if there's none that of the device which plans it. It keeps that zone, and the clerk's screen for it names it.
- An end that's no later than the start means the next day.
- A published count is over at its end time, or when it's canceled, and can't be reopened. A draft is never over, and its seats count toward the rules.
- A draft's seats may show through. Someone who is seated in one is "needed at another count" during a published one that overlaps it, and can't offer there.
- The door list gives everyone's table, so counters who sign it can see the whole plan.
- A count has 1 to 100 tables, and only empty ones at the end can be removed. It can be published with empty seats.
- "Add a table" and "Remove Table" each change the number of tables by exactly one, and are refused if it's no longer what the clerk's screen showed.
- No two volunteers or affiliations have the same name, ignoring case, extra spaces, characters that don't show, and the style of an apostrophe or a dash. Accents count, and so do look-alike letters from another alphabet.
- A volunteer can't be retired while they have a seat at a count that isn't over. Retiring removes their sign-in and their offers.

### Lineups

- The board suggests lineups while two or more places are posted. It shows the best that moves nobody, and then the best with moves if that covers more. One that covers nothing isn't shown.
- A lineup's reserves are free, in that they have no seat during those hours. One may take any released seat, whoever they offered for, or the seat of a counter who hasn't posted and who changes tables to a released one. Only the final seating has to be mixed. A posted counter who isn't released stays put and counts as a partner, and empty seats stay empty.
- The best covers the most places, and then moves the fewest counters. Ties go to the one that covers the oldest posting that the other doesn't, and then to the one that seats the earliest offerer that the other doesn't. A reserve dates from their earliest standing offer at the count. A mover comes from the nearest table that will do.
- With up to six posted places the lineups are exactly the best. With more they may fall short, and the board says so, but none leaves a place that an unused offer could still cover directly.
- A screen that has caught up shows a better lineup in place of the old, and stops the next press once so that the clerk can look.
- Accept is refused if a released counter's posting has ended, the reserves' offers no longer cover those places one each, a reserve is no longer free, a mover has posted, anyone would get another table or partner than was shown, or a table would no longer be mixed. It goes by what stands now, so a posting or offer that has been made again counts, and a newer one doesn't stop it.

### Undo

- After an Accept, of a single arrangement or a lineup, that count's screen offers every clerk Undo for an hour, even across a restart, and says whom it would put back. Only the count's latest Accept can be undone, and an Undo that has gone is refused.
- It goes sooner, and for good, if the count is over, a seat there changes, or someone whom the Accept seated or moved posts their place. Adding or removing empty tables changes no seat.
- It stays when the count gets a new day or longer hours. The offers can't come back then, so the clerk has to ask the reserves again by phone.
- Everyone whom the Accept released or moved gets their old seat, and its reserves are reserves again. The released counters are no longer excused, and their places are posted again, with their old dates and no reason. A reserve who had been excused is so again, unless the day has changed, and their offer stands either way.
- The offers that the Accept ended stand again, with their old dates, apart from any that would have ended since: by a new time, by its posting being taken back, or by its reserve withdrawing it, retiring, or posting a place during those hours.
- Other postings and offers stay, except that a released counter's own offers end at that count and at any that overlaps it, as when they posted. Nothing counts toward anyone's five times.
- Undo is refused, and says why, while it would break rule 1 or 2: an affiliation has been corrected, or a released counter has retired or been seated elsewhere during those hours. It stays on the screen, and works if the clerk puts that right in time.
- Each person whose seat changes gets one notice and one letter. Nobody else is mailed, even about the places that are posted again. A released counter's letter says that their place is posted again, and is theirs until it's covered.
- Those whom it puts back, whether they were released or moved, get the same warning as a reserve if the day, hours or venue has changed since the Accept.
- The history gains a line that says the Accept was undone.
