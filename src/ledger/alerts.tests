import semaphore { Semaphore }
import system { FakeDisk }
import ../test_helpers/bare_spool { admit_leaving_alert, admit_reply, new_spool, sweep_all }
import ./ledger { LockQueue }

with Fs, Disk, FileInfo, FileControl = FakeDisk.new(), LockQueue = Semaphore.new(1)

test "a hold has one alert, which keeps its reply through a sweep until it has been sent" {
  mail = new_spool()
  alert = Alert { thread: "a", reply: "2" }
  alerts = [JobId("1"), "2", "2", "3"].map(job => admit_leaving_alert(mail, job).alert)
  expect alerts == [none, alert, none, none]
  _ = ledger.moderate(mail, "a", (edit thread) => {
    thread.decide(["2", "3"], :discard)
    ""
  })

  sweep_all(mail)
  expect recover(mail) == [alert] and ledger.read_held(mail, "a", "2") == "reply 2".bytes

  mail.finish_job(alert.job())
  sweep_all(mail)
  expect recover(mail).is_empty() and mail.ids(:threads).is_empty()
}

test "an alert whose hold was never saved is removed" {
  mail = new_spool()
  _ = admit_reply(mail, "1")
  _ = queue(mail, "a", "2")
  expect recover(mail).is_empty() and mail.ids(:alerts).is_empty()
}
