import bytes { Bytes }
import semaphore { Semaphore }
import system { FakeDisk }
import ../addresses { Address }
import ../test_helpers/bare_spool { admit_post, broad_reply, new_spool, place, policy, written }
import ../threads { Verdict }
import ./ledger { LockQueue }

with Fs, Disk, FileInfo, FileControl = FakeDisk.new(), LockQueue = Semaphore.new(1)

// A reply to message 0, as this relay brought it.
fn relayed(id: Int, relay: Str) -> Text { "Received: from {relay}\n{written(id, [0])}" }

fn admit_file(mail: Spool, job: JobId, raw: Str) -> Verdict {
  admit_post(mail, "a", broad_reply(job, raw), raw).verdict
}

// A thread as it was saved while a fingerprint was that of the whole file.
data EarlierThread is Bytes {
  records: List<threads.Record>,
  is_held: Bool,
  explained: Map<Address, JobId>,
}

// Job 1 passed, and ran thread a away. Job 2 was held.
fn earlier_spool() -> Spool {
  mail = new_spool()
  var thread = Thread.new()
  for id in [1, 2] {
    raw = relayed(id, "a")
    _ = thread.admit(Post { ..broad_reply("{id}", raw), fingerprint: fingerprints.of(raw) }, policy)
  }

  earlier = EarlierThread {
    records: thread.records,
    is_held: thread.is_held,
    explained: thread.explained,
  }

  io.save(ledger.thread_file(mail, "a"), bytes.encode(earlier))
  io.make_folders(ledger.held_folder(mail, "a"))
  io.save(ledger.held_file(mail, "a", "2"), relayed(2, "a"))
  mail
}

test "an earlier version's unfinished jobs get the same verdicts" {
  mail = earlier_spool()
  for id in [1, 2] { io.save(mail.job_file(:queue, "{id}"), relayed(id, "a")) }
  expect admit_file(mail, "1", relayed(1, "a")) is :deliver
  expect admit_file(mail, "2", relayed(2, "a")) is :hold_and_explain
  expect ledger.load(mail, "a").records.size == 2
}

test "a file that an earlier version has seen is still dropped" {
  mail = earlier_spool()
  for id in [1, 2] {
    expect admit_file(mail, "f{id}", relayed(id, "a")) is :repeat
  }
}

test "a relay's retry is dropped if an earlier version held the first, or hadn't finished with it" {
  mail = earlier_spool()
  io.save(mail.job_file(:queue, "1"), relayed(1, "a"))
  for id in each([1, 2], [2, 1]) {
    expect admit_file(mail, "f{id}", relayed(id, "b")) is :repeat
    mail.finish_job("1")
  }

  expect ledger.load(mail, "a").waiting().map(post => post.job) == ["2"]
}

test "an earlier version's job that reused an id stays in its thread" {
  mail = new_spool()
  io.save(links.link_file(mail, fingerprints.of(relayed(1, "a"))), "abc")
  expect place(mail, 1, [0], "Received: from a\n") == "abc"
}
