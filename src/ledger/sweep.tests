import semaphore { Semaphore }
import system { FakeDisk }
import ../fingerprints
import ../spool { JobId }
import ../test_helpers/bare_spool {
  Conversation, admit_reply, arrival_order, arrive, new_spool, paths_in, sweep_all,
}
import ./ledger { LockQueue }
import ./releases { Release }

with Fs, Disk, FileInfo, FileControl = FakeDisk.new(), LockQueue = Semaphore.new(1)

test "a job that's still in the queue gets the same verdict after a sweep" {
  mail = new_spool()
  io.save(mail.job_file(:queue, "1"), "reply 1")
  expect admit_reply(mail, "1") is :deliver and admit_reply(mail, "2") is :hold_and_explain
  sweep_all(mail)
  expect admit_reply(mail, "1") is :deliver

  mail.finish_job("1")
  sweep_all(mail)
  expect ledger.load(mail, "a").records.map(record => record.post.job) == ["2"]
}

test "a released reply outlasts a sweep until its release has finished" {
  mail = new_spool()
  for job in [JobId("1"), "2"] { _ = admit_reply(mail, job) }
  _ = ledger.moderate(mail, "a", (edit thread) => {
    thread.decide(["2"], :release("f"))
    releases.queue(mail, "f", Release { thread: "a", is_combined: false })
    ""
  })

  sweep_all(mail)
  expect releases.replies_of(mail, "a", "f") == ["2"]
    and ledger.read_held(mail, "a", "2") == "reply 2".bytes

  mail.finish_job("f")
  sweep_all(mail)
  expect mail.ids(:threads).is_empty() and mail.ids(:held).is_empty()
}

test "a sweep takes no message out of a held thread, and leaves nothing of the others" (
  conversation: Conversation,
) {
  paths = paths_in(conversation)
  mail = new_spool()
  for id in arrival_order(conversation) {
    _ = arrive(mail, id, conversation[id].references(paths[id]), 1)
  }

  // Thread 0 is left with a reply waiting.
  for id in [50, 51] { _ = arrive(mail, id, [0], 100) }
  for _ in 0..2 { sweep_all(mail) }
  expect mail.ids(:threads) == [fingerprints.of("0")]
  expect mail.ids(:links).size == 2 + paths.count(path => path.size > 1 and path[0] == 0)
  for id, path in paths {
    if path[0] == 0 { expect arrive(mail, 100 + id, [id], 100) is :hold }
  }
}
