# Notes

A *count* is one sitting, with numbered tables of two. A volunteer who has a seat at it is a
*counter*, and any other active volunteer is a *reserve* for it.

## Open questions

- **Is "Unaffiliated" an affiliation?** We treat it as one, so two unaffiliated people can't share a
  table. That's the stricter reading of the custom.
- **May a reserve see whether their offer fits?** We say no, since "you don't fit" would tell them a
  counter's affiliation. Only clerks see how offers fit.
- **Must the clerk take a direct substitution when there is one?** We read "rank ahead" as the order
  of the list. The clerk may still accept another reserve's move.
- **Does the moved counter have to agree?** We say no. The clerk decides, and the counter is told.

## Rules that must always hold

1. Two people of the same affiliation never share a table at a count that isn't over. That covers
   accepting cover, seating by hand, and correcting someone's affiliation.
2. Nobody has two seats at one count, or seats at two counts whose hours overlap.
3. Every direct substitution is listed ahead of every move.
4. A move takes exactly one other counter to another table, and everyone else stays where they were.
5. Only a clerk changes who sits where. A counter who has posted their place keeps it, and stays
   responsible for it, until a clerk accepts cover or reseats them.
6. Only clerks see other people's affiliations. A volunteer sees just their own.
7. Nobody posts a place, makes an offer or takes one back in someone else's name, except a clerk.
8. Only a clerk changes the roster.
9. Once a count is over, its seating stays as it was.

## Who may see and do what

- **A visitor** can only sign in, or choose a password by a mailed link. Nobody joins uninvited.
- **A volunteer** sees each published count, their own table and partner, their own affiliation, and
  whose places are posted. They post their own place, offer to cover someone else's, and take either
  back. They never see the whole seating plan, since affiliations could be worked out from it.
- **A clerk** sees everything. They keep the roster, plan counts, seat the counters, accept cover,
  and record a posting or an offer for someone who phones. They can invite and disable other clerks.
  A clerk's account isn't on the roster, and can't be seated.
