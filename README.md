# Cover at the Counting Table

A substitute board for a town's ballot counters, which keeps every two-person table politically mixed.

The clerk seats volunteers in pairs. A counter who can't come posts their place, and reserves offer to cover it. The clerk sees which offers fit directly, which would work if one counter changed tables, and whom it's worth phoning, and accepts an arrangement. Each volunteer sees their own table and partner, and is mailed if their table changes. NOTES.md has the rules, and the questions that the brief left open.

## Starting it

    ADMIN_EMAIL=you@example.com ADMIN_PASSWORD='a long password' stet run --watch

Open http://127.0.0.1:8081 and sign in as that clerk. List the affiliations, add volunteers to the roster, plan a count, fill its seats and publish it. To see a volunteer's side, invite one from their entry on the roster, and open the link that `stet run` prints in place of the mail. This needs Node 22.15 or later.

    stet prove --thorough
    stet test --thorough --scripts    # also needs Chromium and Python 3
    stet accept                       # after a change to the saved types

## What's proved

For every change that the server can save (src/rules.stet):
- At a count that isn't over, no table has two people of one affiliation. Nobody has two seats there, or seats at two such counts that overlap. The server tests the plans before it saves, and refuses a bad one, so these two are checked on every call. What's proved is that the check is right, and that no change gets round it.
- Only a clerk changes a seat or the roster, so a counter keeps their place whatever any volunteer does.
- Nobody but a clerk posts, offers or withdraws in someone else's name, except that a counter can drop the offers for their own place, as by taking the posting back.
- A count that's over keeps its seating, and its history is only added to.

For the search that finds arrangements, given a plan that's acceptable (src/arrangements.stet):
- Each one keeps every table mixed and seats nobody twice. It releases just the counter who posted, and moves at most one other, who hasn't posted too.
- No direct substitution is missed, and nor is any single move for a reserve who doesn't fit directly.
- Every direct substitution comes before every move.

For privacy (src/secrecy.stet and src/main.stet):
- What the server sends for a volunteer's screen is the same whatever anyone else's affiliation is. A volunteer can still work out that their partner's isn't theirs.
- Apart from the rules, only a clerk's request or its owner's can open a saved affiliation, or a reason for being away.

## What's only tested

- The board: that it gives the search the right offers, shows its answers in order, and saves the one that the clerk saw. It's compared with a plain model, and tried with stale screens, races, lost replies and crashes.
- That volunteers are refused the clerks' routes, and that no other reply gives away an affiliation.
- Filling empty seats, which may miss the fullest plan when some tables already have one counter.
- Turning a count's day and times into its hours, the notices, the mail, the history's wording, accounts, and everything on the page.

## Reading the code

Start with src/seating.stet and src/arrangements.stet, which are plain functions. src/state.stet has the saved data, src/access.stet says who may see it, and src/plans.stet is where a changed count is saved. The files that src/routes.stet lists export what the screens in site/src/ call. Tests are beside their code, and src/town.tests sets up the town that most of them play in.

The page uses Stet's data table, dialogs, combobox, menus and toasts. It leaves extra/sortable, since that inserts into a list, and a seat is one of two fixed places whose occupants trade. Choosing from a list can also say why someone won't do.

## Putting it online
For a hosting service, run `stet release --verify --target x86_64-linux-gnu` and then `stet deploy docker`, which adds a Dockerfile and out/backup. Ship everything in out/, and give it these settings. `stet doc DEPLOY BACKUPS` has the rest.
- HOST=0.0.0.0 serves other machines, and PORT is 8080 by default. HOSTS lists the names that people call it by, separated by commas, such as notes.example.com or a router's nas.lan or nas.fritz.box. The server refuses any other, apart from an address or a local name such as localhost.
- STET_BEHIND_PROXY=https says that a proxy in front of it handles TLS. With no proxy, as on a local network, set it to `none`. Passwords and cookies then travel unencrypted.
- DATA is the folder that it saves in, which has to be on a disk that lasts. After the first start, set DATA_THERE=1, so that it won't start empty if that disk is missing. Back it up with `out/backup --from FOLDER --to NEW_FOLDER`, and never with cp.
- ADMIN_EMAIL and ADMIN_PASSWORD add the first clerk. Use an address that's yours, since its mail can reset the password. If no clerk can sign in, a new address adds another.
- SMTP is the mail relay's HOST:PORT, and SMTP_LOGIN is user:password@HOST if it needs a login. MAIL_FROM is the sender's address, and SITE_URL is where a mail's links lead. Without mail nobody can be invited, though the first clerk can still do everything by phone.
