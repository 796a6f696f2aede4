# Cover at the Counting Table

This is a substitute board for a town's ballot counters. The town counts its ballots at tables of two, and wants two different party affiliations at each. When a counter can't come, the board helps the clerk to find cover that keeps every table mixed.

The clerk plans a *count*, which is one sitting, and seats volunteers at its tables. Those who have a seat are its *counters*, and the others are *reserves*. A counter who can't come *posts* their place, and reserves offer to cover that place, or any place. The board shows the clerk which offers fit directly, which would work if one counter changed tables, and whom it's worth phoning. When several places are posted, it also suggests *lineups*, which cover them together. No seat changes until the clerk presses Accept, and for an hour afterward any clerk can undo that.

Volunteers join by invitation. Each sees their own table and partner, and is mailed when their table changes. Only clerks see other people's affiliations. The clerk can also record a posting or an offer for someone who phones, so nobody has to be online.

## Try it

You need Stet, and Node 22.15 or later. Start the app from this folder:

    ADMIN_EMAIL=you@example.com ADMIN_PASSWORD='a long password' stet run --watch

Open http://127.0.0.1:8081, and sign in with that address and password. You're now the clerk of an empty town.

1. Under **Affiliations**, add Democratic, Republican and Unaffiliated.
2. Under **Roster**, press **Add a volunteer** for each of five people. Dan and Dee are Democratic, Ray and Rex are Republican, and Uma is Unaffiliated.
3. Under **Counts**, press **Plan a count**. Call it "Town election", at "Town Hall", on any day after today, from 8 PM to 11 PM, with 2 tables. Press **Create**.
4. Press each empty seat, and choose Dan and Ray for Table 1, and Dee and Uma for Table 2. Press **Publish**, and then **Publish it**.
5. Dan phones to say that he can't come. Press his seat, and then **Post it for cover**.
6. Open **Reserves to phone (1)**, and press **Said yes** beside Rex. Rex can't sit with Ray, since both are Republican, so the board says "Needs one move". It shows "Dee moves from Table 2" and "Rex joins".
7. Press **Accept**.

| | Before | After |
|-|-|-|
| Table 1 | Dan (Democratic) and Ray (Republican) | Dee (Democratic) and Ray (Republican) |
| Table 2 | Dee (Democratic) and Uma (Unaffiliated) | Rex (Republican) and Uma (Unaffiliated) |

The screen now offers **Undo**, and **Still to hear** lists the five people whom you have yet to tell where they're expected. To see a volunteer's side, invite one from their entry on the roster, and open the link that `stet run` prints in place of the mail.

## What could surprise a clerk

- **Fill empty seats** doesn't ask first, and has no Undo. It may reseat someone whom you've just released, unless they had posted their place. It may also use the only reserve who has offered for a posted place.
- An offer is hidden while its reserve has a seat at an overlapping count, even a draft. The board doesn't say why, the reserve can't withdraw it meanwhile, and it comes back if that seat goes.
- Undo brings offers back without mailing the reserves who weren't seated. If the count has been given a new day or longer hours since the Accept, it brings back none, and the edit form may not have warned you of that. You then have to ask the reserves again by phone.
- After an Undo, **Still to hear** gives a counter's table, but doesn't say that their place is posted again. Tell them that when you phone.
- A posting follows its count to a new day, and its counter's letter doesn't say so. A counter's letter doesn't give the end time either, even when that's what has changed.
- Canceling a count mails only its counters who are online. Reserves who have offered aren't mailed, and the counters whom you have to phone are listed only on that count's own screen.
- **Still to hear** empties when the count ends. So if you bring a count forward, tell everyone before then, or someone may still come on the old day.
- The roster takes O'Neil, O´Neil and O\`Neil for three people. Someone who is listed twice can be seated twice.

## What's proved

Stet proves the following of the server's code, for every input. Here a *free* reserve is one who hasn't retired, has no seat during the count's hours, even in a draft, and hasn't said that they can't come then.

**Tables stay mixed, and nobody is seated twice.** At a count that isn't over, no table has two people of one affiliation, and nobody has two seats there or at two such counts that overlap. The server tests each plan before it saves, so this is checked on every call. What's proved is that the check is right, and that no change gets round it.

**Only a clerk changes a seat or the roster.** So a counter keeps their place whatever any volunteer does. Nobody but a clerk posts, offers or withdraws in someone else's name, though a counter who takes back a posting ends the offers for it. A count that's over keeps its seating, and its history is only added to.

**The board is complete and in order.** It has every posted place, and under each, just the offers that cover it from reserves who have no seat during those hours. Those that fit directly come first, then those that need a move, and then the rest, with the earlier offer first among equals. Nobody is moved for a reserve who fits directly. For any other reserve no move is missed, and the nearest table comes first. Each arrangement shows the tables and partners that it would lead to.

**Accept does what the clerk saw.** It takes up an offer for a posted place, releases that counter, and gives the reserve and any mover the tables and partners that were shown. It never moves someone who has posted, and no other seat changes. The same goes for a lineup, in which each released counter is matched by a different reserve who has offered for that place. The search for lineups isn't proved, so each one is checked on every call, by a check that's proved right.

**The clerk's other actions change only the seats that they should.** Seating by hand changes the chosen seat, and the newcomer's old one if they trade. Filling picks only free reserves, and moves nobody. A table is added or removed one at a time, moves nobody, and needs the count to have the number of tables that the request names. A clerk posts a place only while the counter whom the request names has that seat. Recording a call, and editing, publishing or canceling a count, change no seat, except that canceling a draft deletes it.

**Undo gives back just the seats that its Accept changed.** It works only for the Accept that was asked about, within the hour, once, and before any other change of seats there. It posts the released places again, and adds no offer but those that were saved with the Accept. It mails only those whose table changes, once each. The Accept's saved seats are proved right, but its saved time, postings and offers are only tested.

**Nobody's offer is stretched to another time.** An offer is only saved for the day, times and venue that were sent with it. A new day, an earlier start or a later end leaves the count with no offers, and none for Undo to bring back. Posting a place ends that counter's own offers for those hours. If the time or the venue has changed since a reserve's latest standing offer, their notice is marked with a warning when they're seated. So is that of a counter whom Undo puts back, if either has changed since the Accept.

**The right people are mailed,** up to the point where a letter is queued. Nobody is mailed about a count until they've chosen a password. A new posting goes to every free reserve, whatever their affiliation, and to no other volunteer. A letter about one's own seat goes to just those whose table, time or venue has changed. If a change to a count, other than canceling it, ends a reserve's offer without seating them, they're mailed so long as it was for any place or for one that's still posted. When reserves are asked to offer again for a posted place, each free reserve gets one letter.

**Affiliations and reasons stay private.** A volunteer's screen, their letters' wording and the answers to their postings, offers and confirmations are the same whatever anyone else's affiliation is. A saved affiliation or reason for being away is only read for a clerk or for the person it's about, or by the server to check its rules and delete a reason. Canceling a count deletes its reasons, and so does each run of a job, for every count that's over.

**Time zones and invitations don't drift.** A count never changes its zone, and while any count isn't over, a new one has the zone of one of those. An invitation to be a clerk is only saved in the name of the clerk who sent it.

### Gaps in the proofs

- They cover calls that return, and say what a request does if it goes through. That a valid request isn't refused is only tested.
- They take the store's word for its tables, and trust signing in to say who is calling. None covers the page, or the delivery of mail.
- Those about the board and about Accept take it that the count's plan is mixed and seats nobody twice to begin with.
- They go by the roster's entries, so one person or party that's listed under two names counts as two.
- They cover this release's changes, and take what an earlier one saved as it is. If that left coming counts in different time zones, two that show the same times may not overlap. An offer that it left standing through longer hours still stands, and a change of venue that it saved may bring no warning.
- The privacy proofs don't cover how long a reply takes, or a copy that a clerk's request saves elsewhere. A volunteer can still learn something from the clerk's choices, such as that their partner's affiliation isn't theirs.
- A route that's added later is held to the store's rules, but needs its own claims about which seats it changes and what it keeps private.

## What's only tested

Six rules aren't proved, but are checked as each change is saved, and a change that breaks one saves nothing. Only an active volunteer has a seat at a coming count. A posted place is still its counter's, and an offer by name is for a posted place. Only a clerk names another clerk. No unused invitation to be a clerk is from a saved sender who is disabled. Each of a volunteer's postings and offers adds to their own tally.

Everything else is only tested:

- Random weeks of requests are compared with a plain model (src/busy_week.tests). That covers which requests are accepted, the rest of the board, each volunteer's screen, when postings and offers end, what Undo brings back and when it goes, and that just the right people are warned.
- With up to six posted places, the lineups are compared with a search of every lineup, and are exactly the best. With more they may fall short, but none leaves a place that an unused offer could cover directly. Filling empty seats is compared with a search too, for small rooms.
- Accept and Undo are tried with races, lost replies and crashes. Presses are tried late, to see that the page sends what it showed.
- Volunteers are refused the clerks' routes, and no route tells one another's reason, offer, table or email address.
- The board shows within three seconds in Chromium, at 100 tables with 60 posted places and 100 offers for any place.
- Scenes cover accounts and invitations, names that read alike, the limit of five postings or offers, a count's hours and which zone it takes, deleting reasons in time, the clerks' mail, the list of who is still to hear, the wording of letters and the history, and the page. One of them follows the example above.

## Working on the code

    stet prove --thorough
    stet test --thorough --scripts    # also needs Chromium and Python 3
    stet accept                       # after a change to the saved types

NOTES.md has the rules that the program has to keep, and AGENTS.md says how to add to it.

Start with src/seating.stet, src/arrangements.stet and src/lineup_search.stet, which are plain functions. src/state.stet has the saved data, src/rules.stet has the rules for every change to it, and src/access.stet says who may see it. Every count is saved through src/plans.stet. The files that src/routes.stet lists export what the screens in site/src/ call, and share/ has what both sides use. Tests are beside their code, and the helpers that they share are in src/support/.

The page uses Stet's data table, dialogs, combobox, menus and toasts. It leaves extra/sortable, since that inserts into a list, and a seat is one of two fixed places whose occupants trade. Choosing from a list can also say why someone won't do.

## Putting it online

For a hosting service, run `stet release --verify --target x86_64-linux-gnu` and then `stet deploy docker`, which adds a Dockerfile and out/backup. Ship everything in out/, and give it these settings. `stet doc DEPLOY BACKUPS` has the rest.

- HOST=0.0.0.0 serves other machines, and PORT is 8080 by default. HOSTS lists the names that people call it by, separated by commas, such as notes.example.com or a router's nas.lan or nas.fritz.box. The server refuses any other, apart from an address or a local name such as localhost.
- STET_BEHIND_PROXY=https says that a proxy in front of it handles TLS. With no proxy, as on a local network, set it to `none`. Passwords and cookies then travel unencrypted.
- DATA is the folder that it saves in, which has to be on a disk that lasts. After the first start, set DATA_THERE=1, so that it won't start empty if that disk is missing. Back it up with `out/backup --from FOLDER --to NEW_FOLDER`, and never with cp.
- ADMIN_EMAIL and ADMIN_PASSWORD add the first clerk. Use an address that's yours, since its mail can reset the password. If no clerk can sign in, a new address adds another.
- SMTP is the mail relay's HOST:PORT, and SMTP_LOGIN is user:password@HOST if it needs a login. MAIL_FROM is the sender's address, and SITE_URL is where a mail's links lead. Without mail nobody can be invited, though the first clerk can still do everything by phone.

**Time zones.** A new count takes the zone of the soonest count that isn't over, or of the clerk's device if there's none. It keeps that zone, and its screen names it. A draft is never over, so even a forgotten one passes its zone on. To get rid of a wrong zone, cancel or delete the coming counts that have it, and plan them again from a device that's set to the town's.

**Upgrading.** Back up first, since an earlier release may refuse the data afterward. An invitation to be a clerk that an earlier release saved may have no known sender, and then ends the next time that any clerk is disabled. If one is disabled already, look over the Clerks screen when you upgrade, and withdraw any invitation that you don't recognize.

**Reasons for being away.** A reason is deleted when its posting closes or its count is canceled, and otherwise within an hour of the count's end, or of the server's next start. It can then stay in DATA's files for up to a day of the server's running. A backup keeps every reason that those files had when it was made, for as long as you keep that backup. Disk space that the files no longer use isn't wiped, so encrypt the disk.
