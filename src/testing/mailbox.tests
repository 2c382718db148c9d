// Reads the mail that a scene's server has sent since a checkpoint.
import server/scenarios { Checkpoint, becomes_true, last_as_reply, wait }

pub fn address_of(name: Str) -> Text { "{name.lower_ascii().replace(" ", ".")}@example.com" }

// Returns each mail that someone has been sent as one line, without its link.
pub fn mail(name: Str, since: Checkpoint) -> List<Text> {
  delivered(name, since).map(body => {
    body.lines().filter(line => not line.is_empty() and not line.starts_with("https:")).join(" | ")
  })
}

// Returns the first line of each, which repeats its subject.
pub fn subjects(name: Str, since: Checkpoint) -> List<Text> {
  delivered(name, since).map(body => Text(body.lines()[0]))
}

fn delivered(name: Str, since: Checkpoint) -> List<Text> {
  wait(5s)  // for any that's still queued
  since.outgoing_calls("MAIL {address_of(name)}").map(sent => copy sent.body)
}

// Returns the code in their newest link to choose a password.
pub fn mailed_code(name: Str, since: Checkpoint) -> Text { code_sent_to(address_of(name), since) }

pub fn code_sent_to(address: Str, since: Checkpoint) -> Text {
  to_them: Text = "MAIL {address}"
  expect becomes_true(20s, () => not since.outgoing_calls(to_them).is_empty())
  link = copy last_as_reply(since.outgoing_calls(to_them)).body.lines()[0]
  Text(link.cut('#').1 else panic("that mail has no code"))
}
