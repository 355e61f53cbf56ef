// The moderator's commands. They work on the spool itself, whether or not a worker is running.
import error
import io
import printf
import time
import ./ledger { Release }
import ./messages { Content }
import ./spool { JobId, Spool, ThreadId }
import ./threads { Thread }
import ./words

// Lists each thread that's held or has replies waiting. It names no recipients.
pub fn list_held(mail: Spool) -> Text {
  var listing = ""
  for id in mail.ids(:held) {
    thread = ledger.load(mail, id)
    waiting = thread.waiting().sorted_by(post => post.job[..])
    if waiting.is_empty() and not thread.is_held { continue }

    listing.add(
      "thread {id}: {if thread.is_held { "held" } else { "open" }}, {waiting.size} waiting\n"
    )
    for post in waiting {
      line = "{post.job}  {time.format(post.at)}  {post.sender}  to {post.reach}  {post.subject}"
      listing.add("  {printf.replace_control_chars(line)}\n")
    }
  }

  listing
}

// Returns a held reply as its recipients would get it, made safe for a terminal.
pub fn show(mail: Spool, id: ThreadId, reply: JobId) -> Text {
  lines = read_reply(mail, id, reply).bytes().utf8_lossy().lines().map(line => {
    "{printf.replace_control_chars(line.replace("\t", "    "))}\n"
  })

  lines.join("")
}

pub fn show_words(mail: Spool, id: ThreadId, reply: JobId) -> Text {
  "{printf.replace_control_chars(words.of(read_reply(mail, id, reply)))}\n"
}

fn read_reply(mail: Spool, id: ThreadId, reply: JobId) -> Content {
  raw = ledger.read_held(mail, id, reply) catch io.Error { reason: :missing, .. } {
    fail error.other("thread {id} has no held reply {reply}")
  }

  messages.parse(raw).content
}

// Which of a thread's waiting replies a command is about.
pub type Choice = all | only(List<JobId>)

fn Choice.among(self, thread: Thread) -> List<JobId> {
  claim every reply: JobId {
    result.has(reply) == match self {
      :all => thread.records.any(record => record.post.job == reply and record.status is :held)
      :only(named) => named.has(reply)
    }
  }

  match self {
    :all => thread.waiting().map(post => post.job)
    :only(replies) => Set.of(replies).keys()
  }
}

pub fn release(mail: Spool, order: Release, choice: Choice) -> Text {
  job = spool.new_job_id(Clock.now())
  ledger.moderate(mail, order.thread, (edit thread) => {
    replies = choice.among(thread)
    thread.decide(replies, :release(job))
    ledger.queue_release(mail, job, order)
    "released {replies.size.with_noun("reply", "replies")}\n"
  })
}

pub fn discard(mail: Spool, id: ThreadId, choice: Choice) -> Text {
  ledger.moderate(mail, id, (edit thread) => {
    replies = choice.among(thread)
    thread.decide(replies, :discard)
    "discarded {replies.size.with_noun("reply", "replies")}\n"
  })
}

pub fn reopen(mail: Spool, id: ThreadId) -> Text {
  ledger.moderate(mail, id, (edit thread) => {
    thread.reopen()
    "reopened, with {thread.waiting().size} still waiting\n"
  })
}
