// The jobs in releases/, each of which sends replies that a moderator has released.
import bytes { Bytes }
import io
import tasks
import ../spool { JobId, Spool, ThreadId }
import ./earlier_spools
import ./ledger

// It sends the replies that its thread says were released by this job.
pub data Release {
  thread: ThreadId,
  is_combined: Bool,
  only_reply: JobId? = none,  // If it's a part of a release, this is the reply that it sends.
}

Release is Bytes { is_saved = true }

// Call this inside `ledger.moderate`. If the thread isn't saved afterward, the job finds nothing to
// send.
pub fn queue(mail: Spool, job: JobId, release: Release) {
  io.save(mail.job_file(:releases, job), bytes.encode(release))
}

// Replaces a release with a job for each of these replies. They're drafts until its own file is
// removed, so after a crash either it starts again or they're sent, but never both.
pub fn divide(mail: Spool, job: JobId, thread: ThreadId, replies: [JobId]) {
  // It's only finished once every part is safe from a power failure.
  claim before Spool.finish_job(_, _) {
    any io.sync_all(synced) returned _ {
      every reply in replies {
        synced.has(mail.job_file(:releases, spool.part_job_id(job, reply)))
      }
    }
  }

  files = replies.map(reply => mail.job_file(:releases, spool.part_job_id(job, reply)))
  for at, reply in replies {
    part = Release { thread, is_combined: false, only_reply: reply }
    io.save(files[at], bytes.encode(part), durable: false)
    _ = tasks.yield_now()
  }

  io.sync_all(files + [mail.folder(:releases)])

  // So a sweep sees either this job or its parts.
  ledger.with_lock(mail, () => mail.finish_job(job))
}

// Whether this job is a part of one of these releases.
internal fn is_part_of(job: JobId, wholes: Set<JobId>) -> Bool {
  spool.kind_of(job) is :part_of(release) and wholes.has(release)
}

// Returns the releases that are to be sent, which leaves out any parts that are still drafts.
pub fn to_send(mail: Spool) -> Set<JobId> {
  all = Set.of(mail.ids(:releases))
  all.filter(job => not is_part_of(job, all))
}

// Removes the drafts of a division that was cut short. Their release may go out whole this time,
// and they'd be sent as well once its file was removed. Call it before any job starts.
pub fn recover(mail: Spool) {
  // No draft is left, and no power failure can bring one back.
  claim if succeeds {
    any Spool.ids(_, place) returned jobs {
      place is :releases and every job in jobs {
        if is_part_of(job, Set.of(jobs)) { io.remove(mail.job_file(:releases, job), _) returned _ }
      }
    }
  }

  claim if succeeds {
    after io.remove(_, _) returned _ { io.sync(mail.folder(:releases)) returned _ }
  }

  // Only a part is ever removed, and never a release that a moderator made.
  claim before io.remove(removed, _) {
    any job: JobId {
      removed == mail.job_file(:releases, job) and spool.kind_of(job) is :part_of(_)
    }
  }

  jobs = mail.ids(:releases)
  all = Set.of(jobs)
  for at, job in jobs {
    invariant every earlier in jobs[..at] {
      if is_part_of(earlier, all) { io.remove(mail.job_file(:releases, earlier), _) returned _ }
    }

    if is_part_of(job, all) { io.remove(mail.job_file(:releases, job), durable: false) }
  }

  earlier_spools.remove_left_drafts(mail, jobs.filter(job => not is_part_of(job, all)))
  io.sync(mail.folder(:releases))
}

pub fn read_job(mail: Spool, job: JobId) -> Release {
  file = mail.job_file(:releases, job)
  bytes.try_decode<Release>(io.read(file)) else fail io.error(file, :invalid)
}

// Waits for the moderator's command to end. If that was killed as it saved, the sync keeps a power
// failure from putting back replies that have been sent.
pub fn replies_of(mail: Spool, id: ThreadId, job: JobId) -> List<JobId> {
  claim before ledger.load(_, _) { io.sync(mail.folder(:threads)) returned _ }

  ledger.with_lock(mail, () => {
    io.sync(mail.folder(:threads))
    ledger.load(mail, id).released_by(job)
  })
}
