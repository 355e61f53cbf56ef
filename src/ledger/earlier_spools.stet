// The allowances for what earlier versions left in a spool. None of this is a rule for today's
// mail, so any of it can go, with its calls, once no spool needs it.
import bytes
import io
import ../fingerprints
import ../outbox { Delivery }
import ../spool { Id, JobId, Spool, ThreadId }
import ../threads { Post, Thread }
import ./ledger
import ./links
import ./releases { Release }

// Earlier versions knew a message by the fingerprint of its whole file, with a relay's fields.
internal fn fingerprint_of(raw: [u8]) -> Id { fingerprints.of(raw) }

// Returns the thread of a reply whose link is named by that fingerprint. `spare_name` is today's.
internal fn linked_thread(mail: Spool, raw: [u8], spare_name: Id) -> ThreadId? {
  name = fingerprint_of(raw)
  if name == spare_name { none } else { links.read_link(mail, name) }
}

// Lets a thread know a second copy of a message that it recorded by that fingerprint. `whole_file`
// is the post's own, which is worked out before the lock is taken.
internal fn match_fingerprints(
  mail: Spool,
  id: ThreadId,
  edit thread: Thread,
  edit post: Post,
  whole_file: Id,
) {
  if thread.needs_new_fingerprints { thread.renew_fingerprints(fingerprints_in(mail, id, thread)) }

  // A record keeps its old one if there's no copy to renew it from.
  if thread.records.any(record => record.post.fingerprint == whole_file) {
    post.fingerprint = whole_file
  }
}

// Returns the fingerprints of those of a thread's messages that are still in the spool.
fn fingerprints_in(mail: Spool, id: ThreadId, thread: Thread) -> Map<JobId, Text> {
  var found = Map<JobId, Text>()
  for record in thread.records {
    job = record.post.job
    file = if record.status is :passed {
      mail.job_file(:queue, job)
    } else {
      ledger.held_file(mail, id, job)
    }

    raw = io.read(file) catch io.Error { reason: :missing, .. } { continue }
    found[job] = fingerprints.of_message(raw)
  }

  found
}

// Earlier versions held each of a relay's tries, so one release may have the same reply twice.
pub type Repeats { seen: Set<Text> = Set() }

pub fn Repeats.new() -> Repeats { Repeats {} }

// Call this for each of a release's replies in turn. If it returns true, leave that one out.
pub fn Repeats.drop_if_seen(edit self, reply: JobId, raw: [u8]) -> Bool {
  if @seen.add(fingerprints.of_message(raw)) { return false }
  Log.line("job {reply}: dropped, because the same message is being released")
  true
}

// Earlier versions left a release's drafts even if they then sent it whole. This removes those of
// these jobs that are known to be such drafts. The caller syncs the folder.
internal fn remove_left_drafts(mail: Spool, jobs: [JobId]) {
  parcels = Set.of(mail.ids(:outbox))
  for job in jobs {
    if releases.is_part_of(job, parcels) {
      io.remove(mail.job_file(:releases, job), durable: false)
    } else if is_torn_part(mail, job) {
      Log.line("job {job}: dropped, because it's a damaged draft of a release that has gone out")
      io.remove(mail.job_file(:releases, job), durable: false)
    }
  }
}

// Only a draft can be torn by a power failure, since parts are synced before they become jobs.
fn is_torn_part(mail: Spool, job: JobId) -> Bool {
  spool.kind_of(job) is :part_of(_)
    and bytes.try_decode<Release>(io.read(mail.job_file(:releases, job))) is none
}

// Earlier versions didn't mark the batches of a held reply's job.
pub fn mark_hold_batches(mail: Spool, deliveries: [Delivery]) -> List<Delivery> {
  held = held_replies(mail)
  deliveries.map(delivery => {
    Delivery { ..delivery, kind: if held.has(delivery.job) { :hold } else { delivery.kind } }
  })
}

// Returns the replies that have been held, in any thread, and aren't yet forgotten.
fn held_replies(mail: Spool) -> Set<JobId> {
  Set.of(mail.ids(:held).flat_map(id => spool.ids_in(ledger.held_folder(mail, id))))
}
