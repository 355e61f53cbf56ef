import semaphore { Semaphore }
import system { FakeDisk }
import ./messages

with Fs, Disk, FileInfo, FileControl = FakeDisk.new(), LockQueue = Semaphore.new(1)

const policy = Policy { small_audience: 3, max_deliveries: 10, window: 1h }

fn new_spool() -> Spool {
  mail = Spool.new("mail")
  _lock = mail.take_over()
  mail
}

// Returns the file of a message that follows these others, of which the last is its parent.
fn written(id: Int, references: [Int]) -> Text {
  named = references.map(each => " <{each}>").join("")
  "From: ann@co\nTo: all@co\nMessage-ID: <{id}>\nReferences:{named}\n"
}

fn place(mail: Spool, id: Int, references: [Int], relay_fields: Str = "") -> ThreadId {
  raw = relay_fields + written(id, references)
  thread_of(mail, raw, messages.parse(raw).envelope, policy)
}

// Takes a message in, as the worker does.
fn arrive(mail: Spool, id: Int, references: [Int], reach: Size) -> Verdict {
  raw = written(id, references)
  post = Post {
    job: fingerprint(raw),
    fingerprint: message_fingerprint(raw),
    sender: "ann@co",
    subject: "",
    is_reply: not references.is_empty(),
    reach,
    at: Clock.now(),
  }

  admit(mail, place(mail, id, references), post, raw, policy, false, Map(), () => "ann@co").verdict
}

// A message answers an earlier one, or else starts a thread. It names `depth` more above its
// parent.
data Drawn { parent: u8?, depth: u8, arrival: u8 }
type Conversation = List<Drawn> where it.size <= 12

// Returns each message's ancestors, from its thread's first message down to itself.
fn paths_in(conversation: Conversation) -> List<List<Int>> {
  var paths = List<List<Int>>()
  for id, drawn in conversation {
    paths.push(if drawn.parent is some(n) and id > 0 { paths[Int(n) % id] + [id] } else { [id] })
  }

  paths
}

fn arrival_order(conversation: Conversation) -> List<Int> {
  List.filled_by(conversation.size, id => id).sorted_by(id => conversation[id].arrival)
}

fn Drawn.references(self, path: [Int]) -> List<Int> {
  copy path[..path.size - 1].last_items(1 + @depth % 3)
}

test "in any order of arrival, a reply finds its thread once the messages above it have come" (
  conversation: Conversation,
) {
  paths = paths_in(conversation)
  mail = new_spool()
  var placed = Map<Int, ThreadId>()
  for id in arrival_order(conversation) {
    above = paths[id][..paths[id].size - 1]
    placed[id] = place(mail, id, conversation[id].references(paths[id]))
    if above.all(each => placed.has(each)) { expect placed[id] == fingerprint("{paths[id][0]}") }
  }

  for id, path in paths {
    expect place(mail, 100 + id, [id]) == fingerprint("{path[0]}")

    // A job that starts again stays where it was.
    expect place(mail, id, path[..path.size - 1]) == placed[id]
  }
}

// A reply names one of its thread's messages, between others that never came here.
data Mention { known: u8, unknown_before: Few, unknown_after: Few }
type Few = List<u8> where it.size <= 3
type Mentions = List<Mention> where it.size <= 8

fn Mention.references(self, known: [Int]) -> List<Int> {
  @unknown_before.map(n => 1000 + Int(n))
    + [known[Int(@known) % known.size]]
    + @unknown_after.map(n => 1000 + Int(n))
}

test "replies that name any of a thread's messages share its limit, whatever else they name" (
  mentions: Mentions,
) {
  mail = new_spool()
  var known: List<Int> = [0]
  expect arrive(mail, 0, [], 100) is :deliver
  for n, mention in mentions {
    // Two replies to five people each take it to its limit.
    expect (arrive(mail, known.size, mention.references(known), 5) is :deliver) == (n < 2)
    known.push(known.size)
  }
}

test "no broad reply passes a hold by naming another thread too" (
  mention: Mention,
  others: Few,
  at: u8,
) {
  mail = new_spool()
  for id in 0..3 { _ = arrive(mail, id, [], 100) }
  _ = arrive(mail, 3, [0], 100)

  var references = mention.references([0, 3])
  for other in others {
    references.insert(Int(at) % (references.size + 1), 1 + Int(other) % 2)
  }

  expect arrive(mail, 4, references, 100) is :hold_and_explain
}

type Reuses = List<(u8, u8)> where it.size <= 8

test "a reply that reuses an id joins the thread that it names, and stays there" (reuses: Reuses) {
  mail = new_spool()
  replies = reuses.map(((id, parent)) => (10 + Int(id) % 2, Int(parent) % 3))
  for (id, parent) in replies { expect place(mail, id, [parent]) == fingerprint("{parent}") }

  // The parents arrive late, from another thread, and then each job starts again.
  for parent in 0..3 { _ = place(mail, parent, [99]) }
  for (id, parent) in replies { expect place(mail, id, [parent]) == fingerprint("{parent}") }
}

// A copy is only known for one in the thread that has the first.
test "a reply that a relay brings again joins the thread that it joined before" (reuses: Reuses) {
  mail = new_spool()
  replies = reuses.map(((id, parent)) => (10 + Int(id) % 2, Int(parent) % 3))
  first = replies.map(((id, parent)) => place(mail, id, [parent], "Received: from a\n"))
  for parent in 0..3 { _ = place(mail, parent, [99]) }
  expect replies.map(((id, parent)) => place(mail, id, [parent], "Received: from b\n")) == first
}

test "messages that claim to answer each other in a circle still get a thread" {
  mail = new_spool()
  size = each(2, 3, 5)
  for id in 0..size { _ = place(mail, id, [(id + 1) % size]) }
  threads = List.filled_by(size, id => place(mail, 100 + id, [id]))
  expect threads.all(thread => thread == threads[0])
}

// Admits a reply to a hundred people in thread a. The first runs it away.
fn admit_leaving_alert(mail: Spool, job: JobId) -> Admission {
  post = Post {
    job,
    fingerprint: job,
    sender: "ann@co",
    subject: "",
    is_reply: true,
    reach: 100,
    at: Clock.now(),
  }

  admit(mail, "a", post, "reply {job}", policy, false, Map(), () => "ann@co")
}

// The same, and any alert is sent.
fn admit_reply(mail: Spool, job: JobId) -> Verdict {
  admitted = admit_leaving_alert(mail, job)
  if admitted.alert is some(alert) { mail.finish_job(alert.job()) }
  admitted.verdict
}

fn sweep_all(mail: Spool) { sweep(mail, Clock.now() + 1h) }

test "a job that's still in the queue gets the same verdict after a sweep" {
  mail = new_spool()
  io.save(mail.job_file(:queue, "1"), "reply 1")
  expect admit_reply(mail, "1") is :deliver and admit_reply(mail, "2") is :hold_and_explain
  sweep_all(mail)
  expect admit_reply(mail, "1") is :deliver

  mail.finish_job("1")
  sweep_all(mail)
  expect load(mail, "a").records.map(record => record.post.job) == ["2"]
}

test "a released reply outlasts a sweep until its release has finished" {
  mail = new_spool()
  for job in [JobId("1"), "2"] { _ = admit_reply(mail, job) }
  _ = moderate(mail, "a", (edit thread) => {
    thread.decide(["2"], :release("f"))
    queue_release(mail, "f", Release { thread: "a", is_combined: false })
    ""
  })

  sweep_all(mail)
  expect released_replies(mail, "a", "f") == ["2"] and read_held(mail, "a", "2") == "reply 2".bytes

  mail.finish_job("f")
  sweep_all(mail)
  expect mail.ids(:threads).is_empty() and mail.ids(:held).is_empty()
}

test "a hold has one alert, which keeps its reply through a sweep until it has been sent" {
  mail = new_spool()
  alert = Alert { thread: "a", reply: "2" }
  alerts = [JobId("1"), "2", "2", "3"].map(job => admit_leaving_alert(mail, job).alert)
  expect alerts == [none, alert, none, none]
  _ = moderate(mail, "a", (edit thread) => {
    thread.decide(["2", "3"], :discard)
    ""
  })

  sweep_all(mail)
  expect recover_alerts(mail) == [alert] and read_held(mail, "a", "2") == "reply 2".bytes

  mail.finish_job(alert.job())
  sweep_all(mail)
  expect recover_alerts(mail).is_empty() and mail.ids(:threads).is_empty()
}

test "an alert whose hold was never saved is removed" {
  mail = new_spool()
  _ = admit_reply(mail, "1")
  _ = queue_alert(mail, "a", "2")
  expect recover_alerts(mail).is_empty() and mail.ids(:alerts).is_empty()
}

test "a reply that's swept away while a moderator reads is skipped, but a lost one is an error" {
  mail = new_spool()
  for job in [JobId("1"), "2", "3"] { _ = admit_reply(mail, job) }
  _ = moderate(mail, "a", (edit thread) => {
    thread.decide(["2"], :discard)
    ""
  })

  sweep_all(mail)
  expect read_unless_forgotten(mail, "a", "2") is none
  expect read_unless_forgotten(mail, "a", "3") is some(raw) and raw == "reply 3".bytes
  io.remove(held_file(mail, "a", "3"))
  expect read_unless_forgotten(mail, "a", "3") fails io.Error { reason: :missing, .. }
}

test "a sweep takes no message out of a held thread, and leaves nothing of the others" (
  conversation: Conversation,
) {
  paths = paths_in(conversation)
  mail = new_spool()
  for id in arrival_order(conversation) {
    _ = arrive(mail, id, conversation[id].references(paths[id]), 1)
  }

  // Thread 0 is left with a reply waiting.
  for id in [50, 51] { _ = arrive(mail, id, [0], 100) }
  for _ in 0..2 { sweep_all(mail) }
  expect mail.ids(:threads) == [fingerprint("0")]
  expect mail.ids(:links).size == 2 + paths.count(path => path.size > 1 and path[0] == 0)
  for id, path in paths {
    if path[0] == 0 { expect arrive(mail, 100 + id, [id], 100) is :hold }
  }
}

// A reply to message 0, as this relay brought it.
fn relayed(id: Int, relay: Str) -> Text { "Received: from {relay}\n{written(id, [0])}" }

fn broad_reply(job: JobId, raw: Str) -> Post {
  Post {
    job,
    fingerprint: message_fingerprint(raw),
    sender: "ann@co",
    subject: "",
    is_reply: true,
    reach: 100,
    at: Clock.now(),
  }
}

fn admit_file(mail: Spool, job: JobId, raw: Str) -> Verdict {
  admit(mail, "a", broad_reply(job, raw), raw, policy, false, Map(), () => "ann@co").verdict
}

// A thread as it was saved while a fingerprint was that of the whole file.
data EarlierThread is Bytes {
  records: List<threads.Record>,
  is_held: Bool,
  explained: Map<Address, JobId>,
}

// Job 1 passed, and ran thread a away. Job 2 was held.
fn earlier_spool() -> Spool {
  mail = new_spool()
  var thread = Thread.new()
  for id in [1, 2] {
    raw = relayed(id, "a")
    _ = thread.admit(Post { ..broad_reply("{id}", raw), fingerprint: fingerprint(raw) }, policy)
  }

  earlier = EarlierThread {
    records: thread.records,
    is_held: thread.is_held,
    explained: thread.explained,
  }

  io.save(thread_file(mail, "a"), bytes.encode(earlier))
  io.make_folders(held_folder(mail, "a"))
  io.save(held_file(mail, "a", "2"), relayed(2, "a"))
  mail
}

test "an earlier version's unfinished jobs get the same verdicts" {
  mail = earlier_spool()
  for id in [1, 2] { io.save(mail.job_file(:queue, "{id}"), relayed(id, "a")) }
  expect admit_file(mail, "1", relayed(1, "a")) is :deliver
  expect admit_file(mail, "2", relayed(2, "a")) is :hold_and_explain
  expect load(mail, "a").records.size == 2
}

test "a file that an earlier version has seen is still dropped" {
  mail = earlier_spool()
  for id in [1, 2] {
    expect admit_file(mail, "f{id}", relayed(id, "a")) is :repeat
  }
}

test "a relay's retry is dropped if an earlier version held the first, or hadn't finished with it" {
  mail = earlier_spool()
  io.save(mail.job_file(:queue, "1"), relayed(1, "a"))
  for id in each([1, 2], [2, 1]) {
    expect admit_file(mail, "f{id}", relayed(id, "b")) is :repeat
    mail.finish_job("1")
  }

  expect load(mail, "a").waiting().map(post => post.job) == ["2"]
}

test "an earlier version's job that reused an id stays in its thread" {
  mail = new_spool()
  io.save(link_file(mail, fingerprint(relayed(1, "a"))), "abc")
  expect place(mail, 1, [0], "Received: from a\n") == "abc"
}
