# Notes

README.md explains the words that are used here. This page has the rules that must always hold, and
then the others that neither it nor SPEC.md gives.

## Rules that must always hold

1. At a count that isn't over, no table has two people of one affiliation, and nobody has two seats
   there or a seat at another such count whose hours overlap. That covers every arrangement and
   lineup, shown or accepted, seating by hand, Undo, and correcting someone's affiliation.
2. Everyone who has a seat at a count that isn't over is on the roster, and hasn't retired.
3. Once a count is over, its seating stays as it was.
4. While any count isn't over, no count is planned in a time zone that none of those has.
5. Only a clerk changes the roster or who sits where, and that includes Undo. A counter who has posted
   their place keeps it, and stays responsible for it, until a clerk accepts cover or reseats them.
6. A clerk's press acts on the people and tables that they were shown, or changes nothing. So an
   Accept changes every seat that it showed and no other, and Undo gives back just those seats, once.
7. Whatever moves nobody is listed ahead of whatever does, in a place's list and among lineups.
8. A move takes exactly one other counter to another table, where they get a released seat. Only a
   lineup has several moves.
9. Each counter whom an Accept releases is matched by a different reserve, whose standing offer covers
   their place.
10. Nobody posts a place, makes an offer or takes one back in someone else's name, except a clerk.
11. No offer stands, or is accepted, for any time that its reserve didn't agree to.
12. Nobody is seated from an offer, or put back by Undo, without a warning if the time or venue has
    changed since.
13. Only clerks see other people's affiliations. A volunteer sees just their own.
14. No mail about a count goes to a volunteer or a clerk who hasn't chosen a password.
15. No reason for being away stays saved once its count has been over for an hour of the server's
    running.
16. Nobody becomes a clerk by an invitation whose saved sender has since been disabled.

## Other rules that people will notice

### People

- A visitor can only sign in, or choose a password by a mailed link.
- A volunteer sees each published count and whose places are posted, but not who else has offered. Their screen never shows the whole seating plan, a lineup, or how an offer fits, even their own, since affiliations could be worked out from those.
- Any clerk can invite or disable another. A clerk's account isn't on the roster, and can't be seated.
- Someone who has been invited, and hasn't chosen a password, is "Invited" on the roster. They're mailed only their invitation and links for a password, and what they miss isn't sent later. They can be seated and count as a reserve, and on the list of people to tell they're marked and ordered as "Phone only". Once they choose a password they're "Online", and see any notice that's still unheard.
- Disabling a clerk withdraws every unused invitation to be a clerk that they were the last to send. Enabling them brings none back.
- "Unaffiliated" is an affiliation, so two unaffiliated people can't share a table.
- An affiliation can't be corrected to a partner's. The clerk reseats one of the two first.
- No two volunteers or affiliations have the same name, ignoring case, extra spaces, characters that don't show, and the style of an apostrophe or a dash. Accents count, and so do look-alike letters from another alphabet.
- A volunteer can't be retired while they have a seat at a count that isn't over. Retiring removes their sign-in and their offers.

### Counts

- A count has 1 to 100 tables, and only an empty one at the end can be removed. It can be published with empty seats.
- An end that's no later than the start means the next day.
- A published count is over at its end time, or when it's canceled, and can't be reopened. A draft is never over, and its seats count toward the rules.
- A draft's seats may show through. Someone who is seated in one is "needed at another count" during a published one that overlaps it, and can't offer there.
- The door list gives everyone's table, so counters who sign it can see the whole plan.
- A counter is told when they're seated, moved or released, or when their count is canceled or gets a new time or venue. They stay on the clerk's list until they confirm, or a clerk has told them. A new partner just shows on their screen.
- The warning of a new time or venue is in a person's one letter, on their screen and in the clerk's list. A change counts even if it was changed back. An offer that Undo brings back keeps its age, and so does one that's sent again while it stands, which mails nobody.

### Postings and offers

- "Post it for cover" is stopped once if that seat has changed hands since the clerk opened it, even if its counter has only moved.
- A clerk can release a counter without cover, by emptying or reassigning their seat. That closes the posting.
- Someone who is released after posting is excused, unless the day changes. Anyone who has posted or is excused isn't asked to cover, or used to fill seats, at that count or at any that overlaps it, even if theirs is canceled. They may still offer.
- A reserve may offer for several places. All of their offers at a count end when they're seated there.
- A reserve may offer for any place at a published count, even before one is posted. That counts as an offer for each place that's posted, now or later, dated from when it was made, and it outlasts a posting that's taken back or covered. The clerk sees these offers even while nothing is posted, and can record one for any reserve who has no seat during those hours.
- Someone who has offered for a place both ways is listed there once, by the earlier offer. Withdrawing one leaves the other, and the Withdraw in a place's list is for the offer by name.
- Shorter hours, or a new venue, title or note, leave a count's offers standing in their order. Longer hours end them even if the count had those hours before. Where there are offers, the clerk's form says which changes end them.
- A posting outlasts a new time. After a new day, an earlier start or a later end, if any place is posted, one letter goes to each reserve who is free at the new time, and to anyone whose offer has just ended. It gives the new time, names the posted places, and says to offer again. If nothing is posted, only those whose offer for any place has ended get one.
- A free reserve whose offer has ended is back among the "Reserves to phone". Nothing else prompts the clerk to tell one who isn't online.
- A volunteer may post one place, offer for one place, or offer for any place, five times each, since each time sends mail. An offer that a new time ended still counts. After that they phone the clerk, who has no limit.
- Clerks are mailed about postings and offers, apart from those that they record themselves.

### Moves

- The ranking only orders the list. A clerk may accept a move though another reserve fits directly.
- A counter who is moved is told, and isn't asked.
- Of two moves that are equally near, the one from the lower-numbered table comes first. Only an offer's best move shows until the clerk asks for the others.
- A counter who has posted their place still counts as a partner.
- With only two affiliations, no move ever helps, unless a counter is alone at their table.

### Lineups

- The board suggests lineups while two or more places are posted. It shows the best that moves nobody, and then the best with moves if that covers more. One that covers nothing isn't shown. With more than six places, it says that they may fall short.
- A lineup's reserves have no seat during those hours. One may take any released seat, whoever they offered for, or the seat of a counter who hasn't posted and who changes tables to a released one. Only the final seating has to be mixed. A posted counter who isn't released stays put and counts as a partner, and empty seats stay empty.
- The best covers the most places, and then moves the fewest counters. Ties go to the one that covers the oldest posting that the other doesn't, and then to the one that seats the earliest offerer that the other doesn't. A reserve dates from their earliest standing offer at the count. A mover comes from the nearest table that will do.
- A screen that has caught up shows a better lineup in place of the old, and stops the next press once so that the clerk can look.
- Accept is refused if a released counter's posting has ended, the reserves' offers no longer cover those places one each, a reserve has been seated during those hours, a mover has posted, anyone would get another table or partner than was shown, or a table would no longer be mixed. It goes by what stands now, so a posting or offer that has been made again counts, and a newer one doesn't stop it.

### Undo

- Undo is for a count's latest Accept, of a single arrangement or a lineup. It lasts across a restart, and says whom it would put back.
- It goes before its hour is up, and for good, if the count is over, a seat there changes, or someone whom the Accept seated or moved posts their place. It outlasts a new time, and adding or removing empty tables.
- The released counters are no longer excused, and their places are posted again with their old dates and no reason. A reserve who had been excused is so again, unless the day has changed, and their offer stands either way.
- The offers that the Accept ended stand again, with their old dates, apart from any that would have ended since: by a new time, by its posting being taken back, or by its reserve withdrawing it, retiring, or posting a place during those hours.
- A released counter's own offers end at that count and at any that overlaps it, as when they posted. Nothing that Undo does counts toward anyone's five times.
- Undo is refused, and says why, while it would break rule 1 or 2: an affiliation has been corrected, or a released counter has retired or been seated elsewhere during those hours. It stays on the screen, and works if the clerk puts that right in time.
- A released counter's letter says that their place is posted again, and is theirs until it's covered.
- The history gains a line that says the Accept was undone.
