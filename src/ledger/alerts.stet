// The jobs in alerts/, each of which tells the moderator of one hold.
import bytes { Bytes }
import io
import ../spool { JobId, Spool, ThreadId }
import ./ledger

// The reply is the one that began the hold.
pub data Alert { thread: ThreadId, reply: JobId }
Alert is Bytes { is_saved = true }

pub fn Alert.job(self) -> JobId { spool.alert_job_id(@reply) }

internal fn queue(mail: Spool, thread: ThreadId, reply: JobId) -> Alert {
  alert = Alert { thread, reply }
  io.save(mail.job_file(:alerts, alert.job()), bytes.encode(alert))
  alert
}

// Returns the alerts that an earlier run left. One whose reply was never recorded is removed, since
// its hold didn't begin. Call it before any job starts, or that reply might be recorded after all.
pub fn recover(mail: Spool) -> List<Alert> {
  var found = List<Alert>()
  for job in mail.ids(:alerts) {
    file = mail.job_file(:alerts, job)
    alert = bytes.try_decode<Alert>(io.read(file)) else fail io.error(file, :invalid)
    if ledger.load(mail, alert.thread).records.any(record => record.post.job == alert.reply) {
      found.push(alert)
    } else {
      io.remove(file)
    }
  }

  found
}
