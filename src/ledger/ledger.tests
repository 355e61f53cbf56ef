import semaphore { Semaphore }
import system { FakeDisk }
import ../test_helpers/bare_spool {
  Conversation, arrival_order, arrive, new_spool, paths_in, place, policy, written,
}

with Fs, Disk, FileInfo, FileControl = FakeDisk.new(), LockQueue = Semaphore.new(1)

// Admits a reply to a hundred people in thread a. The first runs it away.
fn admit_leaving_alert(mail: Spool, job: JobId) -> Admission {
  post = Post {
    job,
    fingerprint: job,
    sender: "ann@co",
    subject: "",
    is_reply: true,
    reach: 100,
    at: Clock.now(),
  }

  admit(mail, "a", post, "reply {job}", policy, false, Map(), () => "ann@co")
}

// The same, and any alert is sent.
fn admit_reply(mail: Spool, job: JobId) -> Verdict {
  admitted = admit_leaving_alert(mail, job)
  if admitted.alert is some(alert) { mail.finish_job(alert.job()) }
  admitted.verdict
}

fn sweep_all(mail: Spool) { sweep(mail, Clock.now() + 1h) }

test "a job that's still in the queue gets the same verdict after a sweep" {
  mail = new_spool()
  io.save(mail.job_file(:queue, "1"), "reply 1")
  expect admit_reply(mail, "1") is :deliver and admit_reply(mail, "2") is :hold_and_explain
  sweep_all(mail)
  expect admit_reply(mail, "1") is :deliver

  mail.finish_job("1")
  sweep_all(mail)
  expect load(mail, "a").records.map(record => record.post.job) == ["2"]
}

test "a released reply outlasts a sweep until its release has finished" {
  mail = new_spool()
  for job in [JobId("1"), "2"] { _ = admit_reply(mail, job) }
  _ = moderate(mail, "a", (edit thread) => {
    thread.decide(["2"], :release("f"))
    queue_release(mail, "f", Release { thread: "a", is_combined: false })
    ""
  })

  sweep_all(mail)
  expect released_replies(mail, "a", "f") == ["2"] and read_held(mail, "a", "2") == "reply 2".bytes

  mail.finish_job("f")
  sweep_all(mail)
  expect mail.ids(:threads).is_empty() and mail.ids(:held).is_empty()
}

test "a hold has one alert, which keeps its reply through a sweep until it has been sent" {
  mail = new_spool()
  alert = Alert { thread: "a", reply: "2" }
  alerts = [JobId("1"), "2", "2", "3"].map(job => admit_leaving_alert(mail, job).alert)
  expect alerts == [none, alert, none, none]
  _ = moderate(mail, "a", (edit thread) => {
    thread.decide(["2", "3"], :discard)
    ""
  })

  sweep_all(mail)
  expect recover_alerts(mail) == [alert] and read_held(mail, "a", "2") == "reply 2".bytes

  mail.finish_job(alert.job())
  sweep_all(mail)
  expect recover_alerts(mail).is_empty() and mail.ids(:threads).is_empty()
}

test "an alert whose hold was never saved is removed" {
  mail = new_spool()
  _ = admit_reply(mail, "1")
  _ = queue_alert(mail, "a", "2")
  expect recover_alerts(mail).is_empty() and mail.ids(:alerts).is_empty()
}

test "a reply that's swept away while a moderator reads is skipped, but a lost one is an error" {
  mail = new_spool()
  for job in [JobId("1"), "2", "3"] { _ = admit_reply(mail, job) }
  _ = moderate(mail, "a", (edit thread) => {
    thread.decide(["2"], :discard)
    ""
  })

  sweep_all(mail)
  expect read_unless_forgotten(mail, "a", "2") is none
  expect read_unless_forgotten(mail, "a", "3") is some(raw) and raw == "reply 3".bytes
  io.remove(held_file(mail, "a", "3"))
  expect read_unless_forgotten(mail, "a", "3") fails io.Error { reason: :missing, .. }
}

test "a sweep takes no message out of a held thread, and leaves nothing of the others" (
  conversation: Conversation,
) {
  paths = paths_in(conversation)
  mail = new_spool()
  for id in arrival_order(conversation) {
    _ = arrive(mail, id, conversation[id].references(paths[id]), 1)
  }

  // Thread 0 is left with a reply waiting.
  for id in [50, 51] { _ = arrive(mail, id, [0], 100) }
  for _ in 0..2 { sweep_all(mail) }
  expect mail.ids(:threads) == [fingerprints.of("0")]
  expect mail.ids(:links).size == 2 + paths.count(path => path.size > 1 and path[0] == 0)
  for id, path in paths {
    if path[0] == 0 { expect arrive(mail, 100 + id, [id], 100) is :hold }
  }
}

// A reply to message 0, as this relay brought it.
fn relayed(id: Int, relay: Str) -> Text { "Received: from {relay}\n{written(id, [0])}" }

fn broad_reply(job: JobId, raw: Str) -> Post {
  Post {
    job,
    fingerprint: fingerprints.of_message(raw),
    sender: "ann@co",
    subject: "",
    is_reply: true,
    reach: 100,
    at: Clock.now(),
  }
}

fn admit_file(mail: Spool, job: JobId, raw: Str) -> Verdict {
  admit(mail, "a", broad_reply(job, raw), raw, policy, false, Map(), () => "ann@co").verdict
}

// A thread as it was saved while a fingerprint was that of the whole file.
data EarlierThread is Bytes {
  records: List<threads.Record>,
  is_held: Bool,
  explained: Map<Address, JobId>,
}

// Job 1 passed, and ran thread a away. Job 2 was held.
fn earlier_spool() -> Spool {
  mail = new_spool()
  var thread = Thread.new()
  for id in [1, 2] {
    raw = relayed(id, "a")
    _ = thread.admit(Post { ..broad_reply("{id}", raw), fingerprint: fingerprints.of(raw) }, policy)
  }

  earlier = EarlierThread {
    records: thread.records,
    is_held: thread.is_held,
    explained: thread.explained,
  }

  io.save(thread_file(mail, "a"), bytes.encode(earlier))
  io.make_folders(held_folder(mail, "a"))
  io.save(held_file(mail, "a", "2"), relayed(2, "a"))
  mail
}

test "an earlier version's unfinished jobs get the same verdicts" {
  mail = earlier_spool()
  for id in [1, 2] { io.save(mail.job_file(:queue, "{id}"), relayed(id, "a")) }
  expect admit_file(mail, "1", relayed(1, "a")) is :deliver
  expect admit_file(mail, "2", relayed(2, "a")) is :hold_and_explain
  expect load(mail, "a").records.size == 2
}

test "a file that an earlier version has seen is still dropped" {
  mail = earlier_spool()
  for id in [1, 2] {
    expect admit_file(mail, "f{id}", relayed(id, "a")) is :repeat
  }
}

test "a relay's retry is dropped if an earlier version held the first, or hadn't finished with it" {
  mail = earlier_spool()
  io.save(mail.job_file(:queue, "1"), relayed(1, "a"))
  for id in each([1, 2], [2, 1]) {
    expect admit_file(mail, "f{id}", relayed(id, "b")) is :repeat
    mail.finish_job("1")
  }

  expect load(mail, "a").waiting().map(post => post.job) == ["2"]
}

test "an earlier version's job that reused an id stays in its thread" {
  mail = new_spool()
  io.save(links.link_file(mail, fingerprints.of(relayed(1, "a"))), "abc")
  expect place(mail, 1, [0], "Received: from a\n") == "abc"
}
