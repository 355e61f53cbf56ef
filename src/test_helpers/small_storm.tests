// A storm in the recording company. Its thread begins with the message "oops".
import server/scenarios { Peers, becomes_true, wait }
import ./machine { brake, post }
import ./recording_company { RecordingCompany }

with scenarios, Peers = RecordingCompany {}

// The people whom all@co leads to.
pub const everyone = "ann bo cy di ed flo"

pub fn reply_all(id: Str, from: Str) { post(id, from, "To: all@co\nReferences: <oops@co>") }

// Posts a reply that names only the message that it answers, and lets the worker sort it.
pub fn answer(id: Str, parent: Str, to: Str) {
  post(id, "cy", "To: {to}@co\nIn-Reply-To: <{parent}@co>")
  wait(2s)
}

// After this, the thread's replies have caused 12 deliveries, and its limit is 10.
pub fn start_storm() {
  post("oops", "ann", "To: all@co")
  for id in ["first", "second"] { reply_all(id, "bo") }
  expect becomes_true(5s, () => Peers.letters.size == 18)
}

// Holds a reply from cy and then one from di, which is let through to hal. Returns the ids of the
// thread and of the replies.
pub fn hold_two() -> (Text, Text, Text) {
  start_storm()
  post("third", "cy", "To: all@co\nBcc: gus@co\nReferences: <oops@co>")
  wait(1s)
  post("fourth", "di", "To: eng@co\nCc: hal@co\nReferences: <oops@co>")
  wait(1s)
  listing = brake("held").stdout
  [heading, third, fourth] =
    listing.lines().map(line => line.words().list()) else panic("two are held")
  expect heading[2..] == ["held,", "2", "waiting"] and third[2..] == ["cy@co", "to", "7", "Lunch"]
  (heading[1].trim_suffix(":"), third[0], fourth[0])
}
