// Keeps each thread in a file of its own, and its held replies in a folder.
import bytes
import error
import io
import semaphore
import ../spool { JobId, Spool, ThreadId }
import ../threads { Thread }

// Makes a moderator's change to a thread. Nothing is saved if it fails.
pub fn moderate<E>(mail: Spool, id: ThreadId, change: fn(edit Thread) -> Text fails E) -> Text {
  with_lock(mail, () => {
    var thread = load_existing(mail, id)
    report = change(edit thread)
    save(mail, id, thread)
    report
  })
}

pub fn read_held(mail: Spool, id: ThreadId, reply: JobId) -> List<u8> {
  io.read(held_file(mail, id, reply))
}

// Reads a reply that was waiting. Without the lock, it may since have been decided and swept away.
pub fn read_unless_forgotten(mail: Spool, id: ThreadId, reply: JobId) -> List<u8>? {
  read_held(mail, id, reply) catch e {
    if e.reason is not :missing or load(mail, id).waiting().any(post => post.job == reply) {
      fail e
    }

    return none
  }
}

internal fn has_thread(mail: Spool, id: ThreadId) -> Bool { io.exists(thread_file(mail, id)) }

pub fn load(mail: Spool, id: ThreadId) -> Thread {
  file = thread_file(mail, id)
  saved = io.read(file) catch io.Error { reason: :missing, .. } { return Thread.new() }
  bytes.try_decode<Thread>(saved) else fail io.error(file, :invalid)
}

pub fn load_existing(mail: Spool, id: ThreadId) -> Thread {
  thread = load(mail, id)
  if thread.records.is_empty() { fail error.other("there's no thread {id}") }
  thread
}

internal fn save(mail: Spool, id: ThreadId, thread: Thread) {
  claim if succeeds {
    io.save(thread_file(mail, id), bytes.encode(thread), true) returned _
  }

  io.save(thread_file(mail, id), bytes.encode(thread))
}

// Whoever changes a thread holds the lock from before reading it until it's saved.
internal fn with_lock<R, E>(mail: Spool, f: fn() -> R fails E) -> R {
  semaphore.with_permit(LockQueue, () => {
    _lock = io.lock("{mail.folder(:threads)}/")
    f()
  })
}

// A file lock favors whoever tried last, so the worker's tasks line up for it.
pub shared port LockQueue = semaphore.Semaphore

internal fn thread_file(mail: Spool, id: ThreadId) -> Path { "{mail.folder(:threads)}/{id}" }
internal fn held_folder(mail: Spool, id: ThreadId) -> Path { "{mail.folder(:held)}/{id}" }

internal fn held_file(mail: Spool, id: ThreadId, job: JobId) -> Path {
  "{held_folder(mail, id)}/{job}"
}
