// Reading the mail that the server has sent. Everyone's address is their name at example.com.
import server/scenarios { Checkpoint, becomes_true, checkpoint, last_as_reply, wait }

// Lets the mail that's waiting go out first.
pub fn from_now() -> Checkpoint {
  wait(5s)
  checkpoint()
}

pub fn all_mail_to(name: Str, since: Checkpoint) -> List<Text> {
  wait(5s)
  since.outgoing_calls("MAIL {name.lower_ascii()}@example.com").map(it => it.body)
}

// The newest mail to someone, or "" if there has been none.
pub fn mail_to(name: Str, since: Checkpoint) -> Text { all_mail_to(name, since).last() else "" }

// Returns the code in the newest mail to them, which starts with a link that ends in it.
pub fn mailed_code(name: Str, since: Checkpoint) -> Text {
  to_them: Text = "MAIL {name.lower_ascii()}@example.com"
  expect becomes_true(20s, () => not since.outgoing_calls(to_them).is_empty())
  line = copy last_as_reply(since.outgoing_calls(to_them)).body.lines()[0]
  Text(line.cut('#').1 else line)
}
