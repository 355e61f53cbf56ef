import semaphore { Semaphore }
import system { FakeDisk }
import ../test_helpers/bare_spool { admit_reply, new_spool, sweep_all }

with Fs, Disk, FileInfo, FileControl = FakeDisk.new(), LockQueue = Semaphore.new(1)

test "a reply that's swept away while a moderator reads is skipped, but a lost one is an error" {
  mail = new_spool()
  for job in [JobId("1"), "2", "3"] { _ = admit_reply(mail, job) }
  _ = moderate(mail, "a", (edit thread) => {
    thread.decide(["2"], :discard)
    ""
  })

  sweep_all(mail)
  expect read_unless_forgotten(mail, "a", "2") is none
  expect read_unless_forgotten(mail, "a", "3") is some(raw) and raw == "reply 3".bytes
  io.remove(held_file(mail, "a", "3"))
  expect read_unless_forgotten(mail, "a", "3") fails io.Error { reason: :missing, .. }
}
