// Keeps each thread in a file of its own, and its held replies in a folder.
import bytes { Bytes }
import error
import file_changes
import io
import semaphore
import tasks
import ../addresses { Address }
import ../expansion { Audience }
import ../fingerprints
import ../spool { JobId, Place, Spool, ThreadId }
import ../threads { Policy, Post, Thread, Verdict }
import ./links

pub data Admission {
  verdict: Verdict,
  alert: Alert?,          // It's a new job, if the message has just begun a hold.
  let_through: Audience,  // These people get the message even though it's held.
}

// Records a message in its thread, and keeps a copy of it if it's held. Only then does it call
// `find_sender`, for the sender's main address. Nothing is saved if that fails.
pub fn admit<E>(
  mail: Spool,
  id: ThreadId,
  take post: Post,
  raw: [u8],
  policy: Policy,
  is_automatic: Bool,
  named: Audience,
  find_sender: fn() -> Address fails E,
) -> Admission {
  // The verdict is the thread's, and the thread is saved as that left it before anyone acts on it.
  claim if succeeds {
    any Thread.admit(admitted, _, _, automatic, people) returned verdict {
      automatic == is_automatic
        and identical(people, named)
        and verdict == result.verdict
        and identical(result.let_through, admitted.let_through_to((old post).job))
        and save(_, id, admitted) returned _
    }
  }

  claim Thread.admit.calls.size <= 1

  // A reply is only recorded as held once there's a copy for the moderator to release.
  claim before save(_, _, _) {
    last Thread.admit returned verdict
      and (verdict is :deliver | :repeat
        or io.save(held_file(mail, id, (old post).job), raw, true) returned _)
  }

  // There's an alert just when a thread that wasn't held is saved as held, and its job is saved
  // first.
  spec own_alert = Alert { thread: id, reply: (old post).job }
  claim if succeeds {
    any load(_, loaded_id) returned loaded {
      any save(_, _, saved) returned _ {
        loaded_id == id
          and result.alert
            == if saved.is_held and not loaded.is_held { some(own_alert) } else { none }
      }
    }
  }

  claim before save(_, _, saved) {
    last load returned loaded
      and if saved.is_held and not loaded.is_held {
        io.save(mail.job_file(:alerts, own_alert.job()), bytes.encode(own_alert), true) returned _
      } else {
        queue_alert never called
      }
  }

  whole_file = fingerprints.of(raw)
  with_lock(mail, () => {
    var thread = load(mail, id)
    if thread.needs_new_fingerprints {
      thread.renew_fingerprints(fingerprints_in(mail, id, thread))
    }

    // An earlier version may have recorded this very file, and kept no copy to renew that from.
    if thread.records.any(record => record.post.fingerprint == whole_file) {
      post.fingerprint = whole_file
    }

    if thread.would_hold(post, policy) { post.sender = find_sender() }
    was_held = thread.is_held
    verdict = thread.admit(post, policy, is_automatic, named)
    if verdict is :hold | :hold_and_explain {
      io.make_folders(held_folder(mail, id))
      io.save(held_file(mail, id, post.job), raw)
    }

    var alert: Alert? = none
    if thread.is_held and not was_held { alert = queue_alert(mail, id, post.job) }
    save(mail, id, thread)
    Admission { verdict, alert, let_through: thread.let_through_to(post.job) }
  })
}

// A job for the worker, to tell the moderator of the hold that this reply began.
pub data Alert { thread: ThreadId, reply: JobId }
Alert is Bytes { is_saved = true }

pub fn Alert.job(self) -> JobId { spool.alert_job_id(@reply) }

fn queue_alert(mail: Spool, thread: ThreadId, reply: JobId) -> Alert {
  alert = Alert { thread, reply }
  io.save(mail.job_file(:alerts, alert.job()), bytes.encode(alert))
  alert
}

// Returns the alerts that an earlier run left. One whose reply was never recorded is removed, since
// its hold didn't begin. Call it before any job starts, or that reply might be recorded after all.
pub fn recover_alerts(mail: Spool) -> List<Alert> {
  var alerts = List<Alert>()
  for job in mail.ids(:alerts) {
    file = mail.job_file(:alerts, job)
    alert = bytes.try_decode<Alert>(io.read(file)) else fail io.error(file, :invalid)
    if load(mail, alert.thread).records.any(record => record.post.job == alert.reply) {
      alerts.push(alert)
    } else {
      io.remove(file)
    }
  }

  alerts
}

// Returns the fingerprints of those of a thread's messages that are still in the spool.
fn fingerprints_in(mail: Spool, id: ThreadId, thread: Thread) -> Map<JobId, Text> {
  var found = Map<JobId, Text>()
  for record in thread.records {
    job = record.post.job
    file = if record.status is :passed {
      mail.job_file(:queue, job)
    } else {
      held_file(mail, id, job)
    }

    raw = io.read(file) catch io.Error { reason: :missing, .. } { continue }
    found[job] = fingerprints.of_message(raw)
  }

  found
}

// Makes a moderator's change to a thread. Nothing is saved if it fails.
pub fn moderate<E>(mail: Spool, id: ThreadId, change: fn(edit Thread) -> Text fails E) -> Text {
  with_lock(mail, () => {
    var thread = load_existing(mail, id)
    report = change(edit thread)
    save(mail, id, thread)
    report
  })
}

// A job for the worker, to send the replies that its thread says were released by it.
pub data Release {
  thread: ThreadId,
  is_combined: Bool,
  only_reply: JobId? = none,  // If it's a part of a release, this is the reply that it sends.
}

Release is Bytes { is_saved = true }

// Call this inside `moderate`. If the thread isn't saved afterward, the job finds nothing to send.
pub fn queue_release(mail: Spool, job: JobId, release: Release) {
  io.save(mail.job_file(:releases, job), bytes.encode(release))
}

// Replaces a release with a job for each of these replies. They're drafts until its own file is
// removed, so after a crash either it starts again or they're sent, but never both.
pub fn divide_release(mail: Spool, job: JobId, thread: ThreadId, replies: [JobId]) {
  // It's only finished once every part is safe from a power failure.
  claim before Spool.finish_job(_, _) {
    any io.sync_all(synced) returned _ {
      every reply in replies {
        synced.has(mail.job_file(:releases, spool.part_job_id(job, reply)))
      }
    }
  }

  files = replies.map(reply => mail.job_file(:releases, spool.part_job_id(job, reply)))
  for at, reply in replies {
    part = Release { thread, is_combined: false, only_reply: reply }
    io.save(files[at], bytes.encode(part), durable: false)
    _ = tasks.yield_now()
  }

  io.sync_all(files + [mail.folder(:releases)])
  with_lock(mail, () => mail.finish_job(job))  // So a sweep sees either this job or its parts.
}

// Whether this job is a part of one of these releases.
fn is_part_of(job: JobId, wholes: Set<JobId>) -> Bool {
  job != spool.original_job_id(job) and wholes.has(spool.original_job_id(job))
}

// Returns the releases that are to be sent, which leaves out any parts that are still drafts.
pub fn releases(mail: Spool) -> Set<JobId> {
  all = Set.of(mail.ids(:releases))
  all.filter(job => not is_part_of(job, all))
}

// Removes the drafts of a division that was cut short. Their release may go out whole this time,
// and they'd be sent as well once its file was removed. Call it before any job starts.
pub fn recover_releases(mail: Spool) {
  // No draft is left, and no power failure can bring one back.
  claim if succeeds {
    any Spool.ids(_, place) returned jobs {
      place is :releases and every job in jobs {
        if is_part_of(job, Set.of(jobs)) { io.remove(mail.job_file(:releases, job), _) returned _ }
      }
    }
  }

  claim if succeeds {
    after io.remove(_, _) returned _ { io.sync(mail.folder(:releases)) returned _ }
  }

  // Only a part is ever removed, and never a release that a moderator made.
  claim before io.remove(removed, _) {
    any job: JobId {
      removed == mail.job_file(:releases, job) and job != spool.original_job_id(job)
    }
  }

  jobs = mail.ids(:releases)
  all = Set.of(jobs)
  parcels = Set.of(mail.ids(:outbox))
  for at, job in jobs {
    invariant every earlier in jobs[..at] {
      if is_part_of(earlier, all) { io.remove(mail.job_file(:releases, earlier), _) returned _ }
    }

    // An earlier version left the drafts even if it did send their release whole.
    if is_part_of(job, all) or is_part_of(job, parcels) or is_torn_part(mail, job) {
      io.remove(mail.job_file(:releases, job), durable: false)
    }
  }

  io.sync(mail.folder(:releases))
}

// Only a draft can be torn by a power failure, since parts are synced before they become jobs.
fn is_torn_part(mail: Spool, job: JobId) -> Bool {
  if job == spool.original_job_id(job) { return false }
  if bytes.try_decode<Release>(io.read(mail.job_file(:releases, job))) is not none { return false }
  Log.line("job {job}: dropped, because it's a damaged draft of a release that has gone out")
  true
}

pub fn read_release(mail: Spool, job: JobId) -> Release {
  file = mail.job_file(:releases, job)
  bytes.try_decode<Release>(io.read(file)) else fail io.error(file, :invalid)
}

// Waits for the moderator's command to end. If that was killed as it saved, the sync keeps a power
// failure from putting back replies that have been sent.
pub fn released_replies(mail: Spool, id: ThreadId, job: JobId) -> List<JobId> {
  claim before load(_, _) { io.sync(mail.folder(:threads)) returned _ }

  with_lock(mail, () => {
    io.sync(mail.folder(:threads))
    load(mail, id).released_by(job)
  })
}

// Returns the replies that have been held, in any thread, and aren't yet forgotten.
pub fn held_replies(mail: Spool) -> Set<JobId> {
  Set.of(mail.ids(:held).flat_map(id => spool.ids_in(held_folder(mail, id))))
}

pub fn read_held(mail: Spool, id: ThreadId, reply: JobId) -> List<u8> {
  io.read(held_file(mail, id, reply))
}

// Reads a reply that was waiting. Without the lock, it may since have been decided and swept away.
pub fn read_unless_forgotten(mail: Spool, id: ThreadId, reply: JobId) -> List<u8>? {
  read_held(mail, id, reply) catch e {
    if e.reason is not :missing or load(mail, id).waiting().any(post => post.job == reply) {
      fail e
    }

    return none
  }
}

// Removes what's settled and older than `cutoff`, so that the spool doesn't grow forever.
pub fn sweep(mail: Spool, cutoff: Moment) {
  for id in mail.ids(:threads) {
    with_lock(mail, () => sweep_thread(mail, id, cutoff))
    if not tasks.yield_now() { return }
  }

  for name in mail.ids(:links) {
    sweep_link(mail, name, cutoff)
    if not tasks.yield_now() { return }
  }

  for place in [Place.threads, :links, :releases, :alerts, :rejected, :refused] {
    _ = file_changes.remove_temps(mail.folder(place))
  }
}

// A link lasts as long as any thread that it leads to, or a reply that names only its parent could
// pass an old hold.
fn sweep_link(mail: Spool, name: ThreadId, cutoff: Moment) {
  file = links.link_file(mail, name)
  link = io.stat(file) else return
  if link.modified.moment() >= cutoff { return }
  if links.trail_from(mail, name).any(id => has_thread(mail, id)) { return }
  io.remove(file, durable: false)
}

fn sweep_thread(mail: Spool, id: ThreadId, cutoff: Moment) {
  var thread = load(mail, id)
  if thread.records.all(record => record.post.at >= cutoff) { return }

  var unfinished = Set.of(mail.ids(:releases).map(job => spool.original_job_id(job)))
  alerts = Set.of(mail.ids(:alerts))
  for record in thread.records {
    job = record.post.job
    if mail.has_job(job) or alerts.has(spool.alert_job_id(job)) { unfinished.add(job) }
  }

  before = thread.records.map(record => record.post.job)
  thread.forget(cutoff, unfinished)
  if thread.records.is_empty() {
    io.remove_tree(held_folder(mail, id))
    return io.remove(thread_file(mail, id), durable: false)
  }

  kept = Set.of(thread.records.map(record => record.post.job))
  for job in before.filter(each => not kept.has(each)) { io.remove(held_file(mail, id, job)) }
  if kept.size < before.size { save(mail, id, thread) }
}

internal fn has_thread(mail: Spool, id: ThreadId) -> Bool { io.exists(thread_file(mail, id)) }

pub fn load(mail: Spool, id: ThreadId) -> Thread {
  file = thread_file(mail, id)
  saved = io.read(file) catch io.Error { reason: :missing, .. } { return Thread.new() }
  bytes.try_decode<Thread>(saved) else fail io.error(file, :invalid)
}

pub fn load_existing(mail: Spool, id: ThreadId) -> Thread {
  thread = load(mail, id)
  if thread.records.is_empty() { fail error.other("there's no thread {id}") }
  thread
}

fn save(mail: Spool, id: ThreadId, thread: Thread) {
  claim if succeeds {
    io.save(thread_file(mail, id), bytes.encode(thread), true) returned _
  }

  io.save(thread_file(mail, id), bytes.encode(thread))
}

// Whoever changes a thread holds the lock from before reading it until it's saved.
fn with_lock<R, E>(mail: Spool, f: fn() -> R fails E) -> R {
  semaphore.with_permit(LockQueue, () => {
    _lock = io.lock("{mail.folder(:threads)}/")
    f()
  })
}

// A file lock favors whoever tried last, so the worker's tasks line up for it.
pub shared port LockQueue = semaphore.Semaphore

fn thread_file(mail: Spool, id: ThreadId) -> Path { "{mail.folder(:threads)}/{id}" }
fn held_folder(mail: Spool, id: ThreadId) -> Path { "{mail.folder(:held)}/{id}" }
fn held_file(mail: Spool, id: ThreadId, job: JobId) -> Path { "{held_folder(mail, id)}/{job}" }
