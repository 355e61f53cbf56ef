// Sorts a release, or one part of a release that has been divided.
part of sorter

// Sends released replies to the people who are on their lists now, apart from those whom they
// were let through to.
pub fn Sorter.release(self, job: JobId, release: Release, edit search: Search) {
  // Each reply is for the part of its audience that its thread says is still owed it.
  claim before Readers.add(_, _, audience) {
    last ledger.read_held(_, _, reply) returned _
      and last directory.expand returned found
      and last ledger.load(_, id) returned thread
      and id == release.thread
      and audience == thread.still_owed(reply, found.audience)
  }

  if search.size() == 0 {
    replies = @replies_of(job, release)
    @add_recipients(edit search, release.thread, replies)

    // One parcel is quicker than many, so it's only divided if it would have to wait.
    if replies.size > 1 and not release.is_combined {
      directory.gather(edit search) catch Unanswered(_) {
        return @divide(job, release.thread, replies)
      }
    }
  }

  directory.gather(edit search)

  var draft = Draft.new(@spool, job)
  replies = @replies_of(job, release)
  thread = ledger.load(@spool, release.thread)
  var together = List<Message>(), readers = Readers.new(), bulk = Bulk.new()
  var repeats = Repeats.new()
  for reply in replies {
    raw = ledger.read_held(@spool, release.thread, reply)
    if repeats.drop_if_seen(reply, raw) { continue }

    message = messages.parse(raw)
    found = directory.expand(edit search, message.envelope.recipients())
    log_unknown(reply, message.envelope.named, found)
    if found.audience.is_empty() {
      @spool.reject_copy(reply, raw)
      Log.line("job {reply}: rejected, because it reaches nobody")
      continue
    }

    own_bulk = Bulk.of(@letterhead(job), message)
    if not release.is_combined or bulk.plus(own_bulk).max_bytes() > @config.max_combined_bytes {
      @add_bundles(edit draft, job, release.thread, together, readers)
      (together, readers, bulk) = ([], Readers.new(), Bulk.new())
    }

    readers.add(together.size, thread.still_owed(reply, found.audience))
    together.push(message)
    bulk = bulk.plus(own_bulk)
  }

  @add_bundles(edit draft, job, release.thread, together, readers)
  Log.line("job {job}: releasing {replies.size} from thread {release.thread}")
  @dispatch(draft)
}

fn Sorter.replies_of(self, job: JobId, release: Release) -> List<JobId> {
  if release.only_reply is some(reply) { return [reply] }
  releases.replies_of(@spool, release.thread, job)
}

// Gives each reply a job of its own, so that it waits only for its own lists.
fn Sorter.divide(self, job: JobId, thread: ThreadId, replies: [JobId]) {
  var different = List<JobId>(), repeats = Repeats.new()
  for reply in replies {
    raw = ledger.read_held(@spool, thread, reply)
    if not repeats.drop_if_seen(reply, raw) { different.push(reply) }
    _ = tasks.yield_now()
  }

  releases.divide(@spool, job, thread, different)
}

// A release has all its answers before it begins its parcel, so that it only has to begin once.
fn Sorter.add_recipients(self, edit search: Search, thread: ThreadId, replies: [JobId]) {
  for reply in replies {
    raw = ledger.read_held(@spool, thread, reply)
    search.add(messages.parse(raw).envelope.recipients())
    _ = tasks.yield_now()
  }
}

// Gives each person one letter, which has those of these replies that were sent to them.
fn Sorter.add_bundles(
  self,
  edit draft: Draft,
  job: JobId,
  thread: ThreadId,
  replies: [Message],
  readers: Readers,
) {
  var combined = List<Bundle>()
  for bundle in take readers.bundles() {
    if bundle.replies is [only] {
      @add_letter(edit draft, replies[only].content, bundle.audience)
    } else {
      combined.push(bundle)
    }
  }

  if combined.is_empty() { return }
  enclosures = replies.map(reply => Enclosure.of(reply))
  letter = draft.enclose(enclosures)
  head = @letterhead(job)
  for bundle in combined {
    id = letters.combined_id(head, bundle.replies.map(number => enclosures[number].hash))
    links.link_id(@spool, id, thread)
    combination = Combination { head, replies: runs.of(bundle.replies) }
    divided = batches.divide(bundle.audience, @config.batch_size)
    draft.add_batches(letter, combination, divided, @is_small(bundle.audience))
  }
}
