// These tests run the real main on messages that arrive more than once.
import server/scenarios { Peers, becomes_true, read_file, wait, write_file }
import ../test_helpers/machine { brake, files_in, post, restart_with, thread_of, with_worker }
import ../test_helpers/recording_company {
  RecordingCompany, arrives, config, readers, readers_of, told,
}
import ../test_helpers/small_storm { everyone, hold_two, reply_all, start_storm }

with scenarios, Peers = RecordingCompany {}

test "a message that arrives twice is delivered once" {
  with_worker(config(), () => {
    for _ in 0..2 {
      post("news", "ann", "To: all@co")
      wait(2s)
    }

    expect readers("news") == everyone and files_in("inbox") + files_in("queue") == 0
  })
}

test "a message that a relay brings twice is delivered once" {
  with_worker(config(), () => {
    for relay in ["a", "b"] {
      post("news", "ann", "Received: from {relay}\nTo: all@co")
      wait(2s)
    }

    expect readers("news") == everyone and files_in("inbox") + files_in("queue") == 0
  })
}

test "two files that differ only in Bcc are two messages" {
  with_worker(config(), () => {
    for name in ["gus", "hal"] {
      post("news", "ann", "Bcc: {name}@co")
      wait(2s)
    }

    expect readers("news") == "gus hal"
  })
}

test "a held reply that a relay brings again is listed once, and released once" {
  with_worker(config(), () => {
    start_storm()
    for trace in ["Received: from a", "Received: from b\nDelivered-To: all@co"] {
      post("third", "cy", "{trace}\nTo: all@co\nReferences: <oops@co>")
      wait(2s)
    }

    thread = thread_of("oops")
    expect brake("held").stdout.starts_with("thread {thread}: held, 1 waiting\n")
    expect brake("release {thread} --all").stdout == "released 1 reply\n"
    wait(2s)
    expect readers("third") == everyone and told("Lunch") == "cy"
  })
}

test "a reply that was held once for each of a relay's tries goes out once when they're released" {
  with_worker(config(), () => {
    (thread, third, fourth) = hold_two()
    raw = read_file("mail/held/{thread}/{third}") else panic("it's held")
    write_file("mail/held/{thread}/{fourth}", "Received: from a\n{raw}")

    // It then has to wait for lookups.
    if each(true, false) { restart_with(config()) }
    expect brake("release {thread} {each("--all", "--all --combine")}").exit_code == 0
    expect becomes_true(5s, () => files_in("releases") + files_in("outbox") == 0)
    expect readers("third") == "{everyone} gus" and readers_of("2 replies") == ""
  })
}

test "a reply that a relay brings twice counts once toward its thread's limit" {
  with_worker(config(), () => {
    for relay in ["a", "b"] {
      post("first", "bo", "Received: from {relay}\nTo: all@co\nReferences: <oops@co>")
      wait(2s)
    }

    reply_all("second", "cy")
    expect arrives("second", everyone) and readers("first") == everyone
  })
}

// The small ways in which two files with one id can be different messages.
table Version   | field: Str                        | body: Str          | line_end: Str {
  plain         | "Subject: Hi"                     | ""                 | "\n"
  spaced        | "Subject : Hi"                    | ""                 | "\n"
  cr_lf         | "Subject: Hi"                     | ""                 | "\r\n"
  hidden        | "Subject: Hi\nBcc: gus@co"        | ""                 | "\n"
  other_hidden  | "Subject: Hi\nBcc: hal@co"        | ""                 | "\n"
  checked       | "Subject: Hi\nReceived-SPF: pass" | ""                 | "\n"
  folded        | "Subject: Hi\n Received: from a"  | ""                 | "\n"
  quoting       | "Subject: Hi"                     | "Received: from a" | "\n"
  quoting_cr_lf | "Subject: Hi"                     | "Received: from a" | "\r\n"
}

table Trace | field: Str {
  received  | "Received: from a"
  folded    | "RECEIVED : from b\n\tfor <gus@co>;\n today"
  delivered | "Delivered-To: all@co"
  original  | "x-original-to: all@co,\n gus@co"
  envelope  | "Envelope-To:"
  apparent  | "Apparently-To: hal@co"
}

// A version of the reply, and the fields that relays have put in it, each with its position.
data Relayed { version: Version, traces: List<(Trace, u8)> }
type Relayings = List<Relayed> where it.size <= 6

fn Relayed.file(self) -> Text {
  var fields: List<Text> = [
    "From: cy@co",
    "To: all@co",
    "Message-ID: <third@co>",
    "References: <oops@co>",
    @version.field,
  ]
  for (added, at) in @traces { fields.insert(Int(at) % (fields.size + 1), added.field) }
  "{fields.join("\n")}\n\n{@version.body}".replace("\n", @version.line_end)
}

test "files are one message just when they differ only in a relay's fields" (files: Relayings) {
  set_time_limit(120s)
  with_worker(config(), () => {
    (thread, _, _) = hold_two()  // It has another reply with this id.
    for n, relayed in files {
      write_file("mail/inbox/relayed{n}", relayed.file())
      write_file("mail/inbox/direct{n}", Relayed { ..relayed, traces: [] }.file())
    }

    wait(3s)
    versions = Set.of(files.map(relayed => relayed.version))
    expect brake("held").stdout.starts_with("thread {thread}: held, {2 + versions.size} waiting\n")
    expect files_in("inbox") + files_in("queue") + files_in("rejected") == 0
  })
}
