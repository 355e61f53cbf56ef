// The moderator's commands. They work on the spool itself, whether or not a worker is running.
import error
import io
import printf
import time
import ./filters { Filter, Gist }
import ./ledger/ledger
import ./ledger/releases { Release }
import ./messages { Content }
import ./spool { JobId, Spool, ThreadId }
import ./threads { Post, Thread }
import ./words

// Lists each thread that's held or has replies waiting. It names no recipients.
pub fn list_held(mail: Spool) -> Text {
  var listing = ""
  for id in mail.ids(:held) {
    thread = ledger.load(mail, id)
    waiting = thread.waiting().sorted_by(post => post.job[..])
    if waiting.is_empty() and not thread.is_held { continue }

    listing.add(heading(id, thread.is_held, waiting.size))
    for post in waiting { listing.add(reply_line(post)) }
  }

  listing
}

// Lists one thread's waiting replies that the filter chooses, with the start of each one's words.
pub fn list_thread(mail: Spool, id: ThreadId, filter: Filter) -> Text {
  claim io.lock never called

  thread = ledger.load_existing(mail, id)
  var listing = heading(id, thread.is_held, thread.waiting().size)
  for reply in find_waiting(mail, id, thread, filter) {
    listing.add(reply_line(reply.post))
    mark = if reply.is_automatic { "[auto] " } else { "" }
    listing.add("    {mark}{printf.replace_control_chars(reply.first_words)}\n")
  }

  listing
}

fn heading(id: ThreadId, is_held: Bool, waiting: Int) -> Text {
  "thread {id}: {if is_held { "held" } else { "open" }}, {waiting} waiting\n"
}

fn reply_line(post: Post) -> Text {
  line = "{post.job}  {time.format(post.at)}  {post.sender}  to {post.reach}  {post.subject}"
  "  {printf.replace_control_chars(line)}\n"
}

const listed_chars = 72

data Summary { post: Post, is_automatic: Bool, first_words: Text }

// Returns the waiting replies that a filter chooses, in the order that they arrived.
fn find_waiting(mail: Spool, id: ThreadId, thread: Thread, filter: Filter) -> List<Summary> {
  var found = List<Summary>()
  for post in thread.waiting().sorted_by(post => post.job[..]) {
    content = messages.parse(ledger.read_unless_forgotten(mail, id, post.job) else continue).content
    gist = Gist {
      sender: post.sender,
      is_automatic: content.is_automatic(),
      words: words.of(content),
    }

    if not filter.chooses(gist) { continue }
    first_words = gist.words.first_chars(listed_chars)
    found.push(Summary { post, is_automatic: gist.is_automatic, first_words })
  }

  found
}

// Returns a held reply as its recipients would get it, made safe for a terminal.
pub fn show(mail: Spool, id: ThreadId, reply: JobId) -> Text {
  lines = read_reply(mail, id, reply).bytes().utf8_lossy().lines().map(line => {
    "{printf.replace_control_chars(line.replace("\t", "    "))}\n"
  })

  lines.join("")
}

pub fn show_words(mail: Spool, id: ThreadId, reply: JobId) -> Text {
  "{printf.replace_control_chars(words.of(read_reply(mail, id, reply)))}\n"
}

fn read_reply(mail: Spool, id: ThreadId, reply: JobId) -> Content {
  raw = ledger.read_held(mail, id, reply) catch io.Error { reason: :missing, .. } {
    fail error.other("thread {id} has no held reply {reply}")
  }

  messages.parse(raw).content
}

// Which of a thread's waiting replies a command is about.
pub type Choice =
  | all
  | only(List<JobId>)
  | found(Set<JobId>)  // Another moderator may have decided some of these since.

// Chooses the replies that `list_thread` lists.
pub fn find(mail: Spool, id: ThreadId, filter: Filter) -> Choice {
  // Reading may take long, so it mustn't hold the lock that the worker needs for every message.
  claim io.lock never called

  found = find_waiting(mail, id, ledger.load_existing(mail, id), filter)
  :found(Set.of(found.map(reply => reply.post.job)))
}

fn Choice.among(self, thread: Thread) -> List<JobId> {
  claim every reply: JobId {
    result.has(reply) == match self {
      :all => thread.records.any(record => record.post.job == reply and record.status is :held)
      :only(named) => named.has(reply)
      :found(found) => found.has(reply)
        and thread.records.any(record => record.post.job == reply and record.status is :held)
    }
  }

  match self {
    :all => thread.waiting().map(post => post.job)
    :only(replies) => Set.of(replies).keys()
    :found(replies) => thread.waiting().map(post => post.job).filter(job => replies.has(job))
  }
}

pub fn release(mail: Spool, order: Release, choice: Choice) -> Text {
  claim ledger.read_held never called

  job = spool.new_job_id(Clock.now())
  ledger.moderate(mail, order.thread, (edit thread) => {
    replies = choice.among(thread)
    thread.decide(replies, :release(job))
    releases.queue(mail, job, order)
    "released {replies.size.with_noun("reply", "replies")}\n"
  })
}

pub fn discard(mail: Spool, id: ThreadId, choice: Choice) -> Text {
  claim ledger.read_held never called

  ledger.moderate(mail, id, (edit thread) => {
    replies = choice.among(thread)
    thread.decide(replies, :discard)
    "discarded {replies.size.with_noun("reply", "replies")}\n"
  })
}

pub fn reopen(mail: Spool, id: ThreadId) -> Text {
  ledger.moderate(mail, id, (edit thread) => {
    thread.reopen()
    "reopened, with {thread.waiting().size} still waiting\n"
  })
}
