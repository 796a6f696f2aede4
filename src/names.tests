// The rules about seating go by ids, so they're only as good as the check that one person, or one
// party, never gets two.
import calls { Edit }
import server/scenarios
import ./parties
import ./roster { Details }
import ./support/accounts { town_clerk }
import ./support/play { play }
import ./support/town { enroll, party_id }

with scenarios

// Each row has the ways that keyboards, phones and pasting give one piece of a name.
const pieces: List<List<Text>> = [
  ["", " ", "\u{a0}", "\u{feff}", "\u{202a}"],
  ["Zo\u{eb}", "ZO\u{cb}", "Zoe\u{308}", "Zoe\u{200d}\u{308}"],
  [" ", "  ", "\t", "\n", "\u{a0}", " \u{200b} ", "\u{2009}"],
  ["O'", "O’", "O‘", "O\u{2bc}"],
  ["Duffy", "Du\u{fb00}y", "Duf\u{ad}fy", "\u{ff24}uffy"],
  ["-", "\u{2010}", "\u{2011}", "–"],
  ["Lee", "lee ", "Lee\u{200e}", "Lee \u{202c}"],
]

fn spelling(choices: [u8]) -> Text {
  List
    .filled_by(pieces.size, i => Text(pieces[i][(choices.get(i) else 0) % pieces[i].size]))
    .join("")
}

test "a name that reads like one that's listed can't be added, or given by an edit" (
  first: List<u8>,
  second: List<u8>,
) {
  play(() => {
    (clerk, listed, typed) = (town_clerk(), spelling(first), spelling(second))
    _ = enroll(clerk, listed, listed)
    (other_id, other_party) = (enroll(clerk, "Zoe O'Duffy-Lee", "Whig"), party_id(clerk, "Whig"))
    was = clerk.send(Server.roster.one(other_id)).details
    renamed = Details { ..was, name: typed }

    on_roster = "{listed} is already on the roster."
    expect clerk.send(Server.roster.add(renamed)) fails e and e.message.starts_with(on_roster)
    expect clerk.send(Server.roster.update(other_id, Edit.of(was, renamed))) fails e
      and e.message.starts_with(on_roster)

    on_list = "“{listed}” is already on the list."
    expect clerk.send(Server.parties.add(typed)) fails e and e.message == on_list
    expect clerk.send(Server.parties.rename(other_party, Edit.of("Whig", typed))) fails e
      and e.message == on_list
  })
}

test "names that read differently can all be listed" {
  play(() => {
    clerk = town_clerk()
    for name in ["Jo Ann Lee", "Joann Lee", "Jo-Ann Lee", "Jo Ann Lée", "Jo Ann Lee 2", "李安"] {
      expect enroll(clerk, name, name) succeeds
    }
  })
}

// A scene is slow, so this tries many more spellings.
test "spellings that read alike have one key" (first: List<u8>, second: List<u8>) {
  expect key_of(spelling(first)) == key_of(spelling(second))
}
