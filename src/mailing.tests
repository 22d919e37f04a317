import server/scenarios { Checkpoint, Reply, last_as_reply, wait }

// Gives the mail time to go, and returns the name before the @ of everyone who has had one, once
// for each mail.
pub fn mailed(since: Checkpoint) -> List<Text> {
  wait(30s)
  since.outgoing_calls("MAIL").map(call => Text(call.text["MAIL ".size..].cut('@').0)).sorted()
}

pub fn last_mail(since: Checkpoint, name: Str) -> Reply {
  last_as_reply(since.outgoing_calls("MAIL {name}@example.com"))
}

expect one_line("Erdős\r\n  To: withdrawn\u{0}\u{2028}") == "Erdős    To: withdrawn  "
