# Cover at the Counting Table

A substitute board for a town's ballot counters, which keeps every two-person table politically mixed.

The clerk seats volunteers in pairs. A counter who can't come posts their place, and reserves offer to cover it, or to cover any place. The clerk sees which offers fit directly, which would work if one counter changed tables, and whom it's worth phoning, and accepts an arrangement. When several places are posted, the board also suggests lineups, which cover them together with one Accept. With up to six posted places those are exactly the best. With more they may fall short, though none leaves a place that an unused offer could still cover directly. For an hour, any clerk can undo a count's latest Accept, which puts back its seats, postings and offers. Each volunteer sees their own table and partner, and is mailed if their table changes. NOTES.md has the rules, and the questions that are still open.

## Starting it

    ADMIN_EMAIL=you@example.com ADMIN_PASSWORD='a long password' stet run --watch

Open http://127.0.0.1:8081 and sign in as that clerk. List the affiliations, add volunteers to the roster, plan a count, fill its seats and publish it. To see a volunteer's side, invite one from their entry on the roster, and open the link that `stet run` prints in place of the mail. This needs Node 22.15 or later.

    stet prove --thorough
    stet test --thorough --scripts    # also needs Chromium and Python 3
    stet accept                       # after a change to the saved types

## What's proved

The proofs are about the server's code, for calls that return. They take the store's word for its tables, and trust signing in to say who is calling. None covers the page. They also share these gaps:
- They say what a request does if it goes through. That a valid one isn't refused is only tested.
- They go by the roster's entries, so one person or party that's listed under two names counts as two.
- They go by each count's saved hours. A count that an earlier release saved keeps its hours and its time zone, which was that of the device that planned it. So while such counts in different zones aren't over, two counts that show the same times may not overlap.

Below, a *free* reserve is one who hasn't retired, has no seat during the count's hours, and hasn't posted or been excused for those hours. A seat in a draft counts as a seat.

For every change that the server can save (src/rules.stet):
- At a count that isn't over, no table has two people of one affiliation. Nobody has two seats there, or seats at two such counts that overlap. The server tests the plans before it saves, and refuses a bad one, so these two are checked on every call. What's proved is that the check is right, and that no change gets round it.
- A count never changes its time zone. If any count isn't over, a new one has the zone of one of those. That it's the soonest's is only tested.
- Only a clerk changes a seat or the roster, so a counter keeps their place whatever any volunteer does.
- Nobody but a clerk posts, offers or withdraws in someone else's name. A counter's only way to end the offers for their place is to take the posting back.
- A count that gets a new day, an earlier start or a later end is left with no offers, and none for Undo to bring back.
- Each count has a *revision*, a number that goes up whenever its saved hours or its venue changes, and at no other time. An offer or an Accept is only ever marked with the revision that its count had when it was made.
- Canceling a count leaves none of its postings with a reason for being away, and no reason is added at a count that's over.
- A count that's over keeps its seating, and its history is only added to.
- Only a clerk can be saved as the sender of an invitation to be a clerk, and only by a request of their own.

For the board that the clerk is sent, at a count that isn't over and whose plan keeps those rules (src/board.stet, src/board_spec.stet and src/arrangements.stet):
- It has every posted place. Under each is every offer for that place or for any, whose reserve has no seat during those hours, and no others.
- Offers that fit directly come first, then those that need a move, then the rest. Among equals the earlier offer comes first, and someone who offered both ways goes by the earlier. Among one offer's moves, the nearer table comes first.
- Nobody is moved for a reserve who fits directly. For any other reserve, the board has the move from the nearest table that will do, and none is missed when the clerk asks for the others.
- Each arrangement keeps every table mixed and seats nobody twice. It releases just the counter who posted, and moves at most one other, who hasn't posted too. It shows the tables and the partners that it would lead to.

For the clerk's changes to such a plan (src/board.stet, src/seats.stet, src/counts.stet and src/by_phone.stet):
- Accepting a single arrangement only takes up an offer that covers a posted place. It releases that counter, and seats the reserve and any mover at the tables and with the partners that the clerk saw. No other seat changes, at that count or another. It never moves someone who has posted, or moves anyone for a reserve who fits directly.
- Seating by hand changes the chosen seat, and the newcomer's old one if they trade. Filling empty seats and changing the number of tables move nobody.
- The number of tables changes by exactly one, in the direction that was asked for, and only if it was the number that the request says was shown. That the page sends that number is only tested (src/presses.tests).
- Filling picks only free reserves.
- A reserve who is seated at a published count, with offers standing there that are all from an earlier revision, gets a notice that's marked with the warning of a new time or venue. That their letter and the screens show it, and that nobody else is warned, is only tested.
- No seat changes when a clerk records a posting or an offer by phone, or edits, publishes or cancels a count. Canceling a draft deletes that one count.
- A new route can't call `plans.save` until it's listed in src/main.stet. One that wrote a count by itself would be held only to the rules for every change.

For each lineup that's shown or accepted for such a plan (src/lineups.stet and src/lineups_spec.stet). The search isn't proved, so these are checked on every call, and what's proved is that the check is right and always made:
- Every table stays mixed, and nobody is seated twice.
- It releases only counters who have posted, and each is matched by a different one of its reserves, who has no other seat during those hours and has offered for that place or for any.
- A mover hasn't posted, and changes tables to a released seat.
- Accept gives each reserve and mover the table and the partner that the clerk saw, in one change. Everyone that it releases loses their seat, nobody else does, and no other seat changes, at that count or another.

For Undo (src/undoing.stet and src/rules.stet):
- It gives back every seat that its Accept changed, and no other seat changes, at that count or another. No Undo outlasts another change of seats at its count.
- It undoes only the Accept that the clerk asked about, within its hour, and never twice.
- Only a clerk can undo, or add to what Undo would bring back.
- The released counters' places are posted again, with their old dates and no reason.
- It adds no offer but those that the Accept ended, with their old dates. Nothing counts toward a volunteer's limit of five postings or offers.
- It mails only those whose table changes, once each.
- Each counter whom it puts back at another table, or seats again, gets a notice with that same warning if the count's revision has changed since the Accept.
- Undo works from a record that the Accept saves, and only the seats and the revision in that record are proved right. Its time, postings and offers are only tested. So is that the offers do come back, and that other postings and offers stay.

For postings and offers, whether a volunteer makes them or a clerk records them (src/postings.stet, src/offers.stet and src/by_phone.stet):
- Posting a place ends that counter's own offers at every count that overlaps it.
- A clerk's posting is for the counter whom their request names, and is only saved while that counter has the seat that it names. That the page names whoever had the seat when it was opened is only tested (src/presses.tests).
- An offer is only saved if the count's day, times and venue are the ones that were sent with it. That the page sends those which it showed is only tested.

For mail about a count, up to where a letter is queued (src/letters.stet, src/postings.stet, src/offers.stet, src/notices.stet and src/plans.stet). Delivery is only tested.
- Nobody gets a letter until they've chosen a password. The lines below are about those who have.
- A new posting is mailed to every free reserve, and to no other volunteer. One that Undo brings back isn't new.
- A letter about one's own seat goes to just those whose table, time or venue has changed.
- A reserve is mailed if a change to a count ends their offer without seating them, so long as it was for any place or for one that's still posted. This doesn't cover canceling a count, which mails only its counters.
- When reserves are asked to offer again for a posted place, each free reserve gets one letter, whatever their affiliation. It's only tested that a new time is what causes this, and that the only others who get one are those who had offered.

For privacy (src/secrecy.stet, src/reasons.stet and src/main.stet):
- What the server sends for a volunteer's screen is the same whatever anyone else's affiliation is. So is the answer to posting, offering, taking either back or confirming a notice, and so is what those save.
- What a letter says doesn't depend on any affiliation.
- A saved affiliation, or a reason for being away, can be read only for a clerk or for the person it's about. The server also reads them to check its rules and to delete a reason.
- Each run of the job that deletes reasons leaves none at any count that's over, and changes nothing else. That it runs in time is only tested. A deleted reason stays for a while in the data's files, and in backups (see the end of this page).
- These don't cover how long a reply takes, a copy that a clerk's request saves elsewhere, or a route that's added without a proof of its own. A volunteer can still learn something from the clerk's choices, such as that their partner's affiliation isn't theirs.

## What's checked as each change is saved

These aren't proved. A change that breaks one saves nothing, and a test searches for a request that would.
- Only an active volunteer has a seat at a count that isn't over.
- A posted place is still its counter's, and an offer by name is for a place that's posted.
- Only a clerk names another clerk.
- No unused invitation to be a clerk is from a clerk who is disabled, if its sender was saved.
- Each of a volunteer's postings and offers adds to a tally of their own. That they're refused after five is only tested.

## What's only tested

- That a valid request is accepted, including Accept for whatever the board shows. Random weeks of requests from the clerk and from volunteers are compared with a plain model (src/busy_week.tests), over three counts that overlap, move and end. Accept and Undo are also tried with races, lost replies and crashes.
- That the lineups are the best, in the right order, with up to six posted places. They're compared with a search of every lineup on thousands of drawn nights (src/lineup_search.tests). With more places, it's tested that none leaves a place that could be covered directly.
- That Undo works for its whole hour and across a restart, whom it says it would put back, who is excused afterward, which offers don't come back, and that it goes when someone whom the Accept seated or moved posts (src/undoing.tests, and the same model).
- That the board shows within three seconds in Chromium, at 100 tables with 60 posted places and 100 offers for any place (test/largest.py).
- The rest of the board: the names and affiliations beside each person, the order of the posted places, the list of offers for any place, which places a lineup leaves uncovered, and whom it's worth phoning.
- That a volunteer's screen has the right table, partner and posted places, and when postings and offers end. The same model checks those.
- That disabling a clerk withdraws just the right invitations, that their links stop working, and that enabling brings none back (src/invitations.tests and src/clerks.tests).
- That volunteers are refused the clerks' routes, and aren't sent or able to change what is another's (src/access.tests).
- That no route tells a volunteer another's reason, offer, table or email address (src/secrecy.tests).
- That filling empty seats makes as many pairs as there can be, which is compared with a search of every plan for small rooms.
- That two names which read alike can't both be listed (src/names.tests).
- That anyone who has the wrong table, time or venue is on the clerk's list of people to tell (src/notices.tests).
- That the warning of a new time or venue reaches the letter, the volunteer's screen and that list, for just those who are owed it (src/warnings.tests, and the same model).
- That offers outlast shorter hours or a new venue, in their order (src/new_time.tests).
- That someone who hasn't chosen a password is shown as "Invited", and is marked for phoning (src/invited.tests).
- That a reason is gone within an hour of its count's end or the server's start, and then leaves the files (src/reasons.tests).
- Turning a count's day and times into its hours, what notices and letters say, the clerks' mail, the history's wording, accounts, and everything on the page.

## Reading the code

Start with src/seating.stet, src/arrangements.stet and src/lineup_search.stet, which are plain functions. src/state.stet has the saved data, src/access.stet says who may see it, and src/plans.stet is where a changed count is saved. The files that src/routes.stet lists export what the screens in site/src/ call. Tests are beside their code, and src/town.tests sets up the town that most of them play in.

The page uses Stet's data table, dialogs, combobox, menus and toasts. It leaves extra/sortable, since that inserts into a list, and a seat is one of two fixed places whose occupants trade. Choosing from a list can also say why someone won't do.

## Putting it online
For a hosting service, run `stet release --verify --target x86_64-linux-gnu` and then `stet deploy docker`, which adds a Dockerfile and out/backup. Ship everything in out/, and give it these settings. `stet doc DEPLOY BACKUPS` has the rest.
- HOST=0.0.0.0 serves other machines, and PORT is 8080 by default. HOSTS lists the names that people call it by, separated by commas, such as notes.example.com or a router's nas.lan or nas.fritz.box. The server refuses any other, apart from an address or a local name such as localhost.
- STET_BEHIND_PROXY=https says that a proxy in front of it handles TLS. With no proxy, as on a local network, set it to `none`. Passwords and cookies then travel unencrypted.
- DATA is the folder that it saves in, which has to be on a disk that lasts. After the first start, set DATA_THERE=1, so that it won't start empty if that disk is missing. Back it up with `out/backup --from FOLDER --to NEW_FOLDER`, and never with cp.
- ADMIN_EMAIL and ADMIN_PASSWORD add the first clerk. Use an address that's yours, since its mail can reset the password. If no clerk can sign in, a new address adds another.
- SMTP is the mail relay's HOST:PORT, and SMTP_LOGIN is user:password@HOST if it needs a login. MAIL_FROM is the sender's address, and SITE_URL is where a mail's links lead. Without mail nobody can be invited, though the first clerk can still do everything by phone.

A new count takes the time zone of the soonest count that isn't over, or of the clerk's device if there's none. Each count's screen names its zone, and saved counts keep their zones and hours. To get rid of a wrong zone, cancel or delete the coming counts that have it, and plan them again from a device that's set to the town's.

An invitation to be a clerk that an earlier release saved has no known sender, and ends the next time that any clerk is disabled. If one is disabled already, look over the Clerks screen when you upgrade, and withdraw any invitation that you don't recognize.

A reason for being away is deleted when its posting closes or its count is canceled, and otherwise within an hour of the count's end, or of the server's next start. It can then stay in DATA's files for up to a day of the server's running. A backup keeps every reason that those files had when it was made, for as long as you keep that backup. Disk space that the files no longer use isn't wiped, so encrypt the disk.
