// A spool on a fake disk with no worker, for the tests of the modules in ledger/.
import semaphore { Semaphore }
import system { FakeDisk }
import ../fingerprints
import ../ledger/admission { Admission, Candidate }
import ../ledger/ledger { LockQueue }
import ../ledger/links
import ../ledger/sweep
import ../messages
import ../spool { JobId, Spool, ThreadId }
import ../threads { Policy, Post, Verdict }

with Fs, Disk, FileInfo, FileControl = FakeDisk.new(), LockQueue = Semaphore.new(1)

pub const policy = Policy { small_audience: 3, max_deliveries: 10, window: 1h }

pub fn new_spool() -> Spool {
  mail = Spool.new("mail")
  _lock = mail.take_over()
  mail
}

// Returns the file of a message that follows these others, of which the last is its parent.
pub fn written(id: Int, references: [Int]) -> Text {
  named = references.map(each => " <{each}>").join("")
  "From: ann@co\nTo: all@co\nMessage-ID: <{id}>\nReferences:{named}\n"
}

pub fn place(mail: Spool, id: Int, references: [Int], relay_fields: Str = "") -> ThreadId {
  raw = relay_fields + written(id, references)
  links.thread_of(mail, raw, messages.parse(raw).envelope, policy)
}

// A reply to a hundred people, with this file.
pub fn broad_reply(job: JobId, raw: Str) -> Post {
  Post {
    job,
    fingerprint: fingerprints.of_message(raw),
    sender: "ann@co",
    subject: "",
    is_reply: true,
    reach: 100,
    at: Clock.now(),
  }
}

pub fn admit_post(mail: Spool, thread: ThreadId, post: Post, raw: Str) -> Admission {
  admission.admit(mail, Candidate { thread, post, raw: raw.bytes }, policy, () => "ann@co")
}

// Takes a message in, as the worker does.
pub fn arrive(mail: Spool, id: Int, references: [Int], reach: Size) -> Verdict {
  raw = written(id, references)
  is_reply = not references.is_empty()
  post = Post { ..broad_reply(fingerprints.of(raw), raw), is_reply, reach }
  admit_post(mail, place(mail, id, references), post, raw).verdict
}

// A message answers an earlier one, or else starts a thread. It names `depth` more above its
// parent.
pub data Drawn { parent: u8?, depth: u8, arrival: u8 }
pub type Conversation = List<Drawn> where it.size <= 12

// Returns each message's ancestors, from its thread's first message down to itself.
pub fn paths_in(conversation: Conversation) -> List<List<Int>> {
  var paths = List<List<Int>>()
  for id, drawn in conversation {
    paths.push(if drawn.parent is some(n) and id > 0 { paths[Int(n) % id] + [id] } else { [id] })
  }

  paths
}

pub fn arrival_order(conversation: Conversation) -> List<Int> {
  List.filled_by(conversation.size, id => id).sorted_by(id => conversation[id].arrival)
}

pub fn Drawn.references(self, path: [Int]) -> List<Int> {
  copy path[..path.size - 1].last_items(1 + @depth % 3)
}

// Admits a reply to a hundred people in thread a. The first runs it away.
pub fn admit_leaving_alert(mail: Spool, job: JobId) -> Admission {
  raw = "reply {job}"
  admit_post(mail, "a", broad_reply(job, raw), raw)
}

// The same, and any alert is sent.
pub fn admit_reply(mail: Spool, job: JobId) -> Verdict {
  admitted = admit_leaving_alert(mail, job)
  if admitted.alert is some(alert) { mail.finish_job(alert.job()) }
  admitted.verdict
}

pub fn sweep_all(mail: Spool) { sweep.remove_older_than(mail, Clock.now() + 1h) }
