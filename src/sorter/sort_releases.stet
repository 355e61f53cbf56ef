// Sorts a release, or one part of a release that has been divided.
part of sorter

// Sends released replies to the people who are on their lists now, apart from those whom they
// were let through to.
pub fn Sorter.release(self, job: JobId, release: Release, edit findings: Findings) {
  // Each reply is for the part of its audience that its thread says is still owed it.
  claim before Readers.add(_, _, audience) {
    last ledger.read_held(_, _, reply) returned _
      and last directory.expand returned found
      and last ledger.load(_, id) returned thread
      and id == release.thread
      and audience == thread.still_owed(reply, found.audience)
  }

  if findings.is_first_turn() {
    replies = @replies_of(job, release)
    @add_recipients(edit findings.search, release.thread, replies)

    // One parcel is quicker than many, so it's only divided if it would have to wait.
    can_be_divided = replies.size > 1 and not release.is_combined
    if can_be_divided and not gather_without_waiting(edit findings.search) {
      return @divide(job, release.thread, replies)
    }
  }

  // It has all its answers before it begins its parcel, so that it only has to begin once.
  directory.gather(edit findings.search)
  @pack(job, release, edit findings.search)
}

fn Sorter.replies_of(self, job: JobId, release: Release) -> List<JobId> {
  if release.only_reply is some(reply) { return [reply] }
  releases.replies_of(@spool, release.thread, job)
}

fn Sorter.add_recipients(self, edit search: Search, thread: ThreadId, replies: [JobId]) {
  for reply in replies {
    raw = ledger.read_held(@spool, thread, reply)
    search.add(messages.parse(raw).envelope.recipients())
    _ = tasks.yield_now()
  }
}

// Returns false if the cache doesn't have every answer that the search needs.
fn gather_without_waiting(edit search: Search) -> Bool {
  directory.gather(edit search) catch Unanswered(_) { return false }
  true
}

// Gives each reply a job of its own, so that it waits only for its own lists.
fn Sorter.divide(self, job: JobId, thread: ThreadId, replies: [JobId]) {
  var different = List<JobId>(), repeats = Repeats.new()
  for reply in replies {
    raw = ledger.read_held(@spool, thread, reply)
    if not repeats.drop_if_seen(reply, raw) { different.push(reply) }
    _ = tasks.yield_now()
  }

  releases.divide(@spool, job, thread, different)
}

// Replies that go out together, and who gets which. Unless a release is combined, each is alone.
type Group {
  replies: List<Message> = [],
  readers: Readers = Readers.new(),
  bulk: Bulk = Bulk.new(),
}

fn Group.add(edit self, take reply: Message, bulk: Bulk, audience: Audience) {
  @readers.add(@replies.size, audience)
  @replies.push(reply)
  @bulk = @bulk.plus(bulk)
}

fn Group.has_room_for(self, bulk: Bulk, max_bytes: Size) -> Bool {
  @bulk.plus(bulk).max_bytes() <= max_bytes
}

// Makes a release's parcel, and sends it.
fn Sorter.pack(self, job: JobId, release: Release, edit search: Search) {
  var draft = Draft.new(@spool, job)
  replies = @replies_of(job, release)
  thread = ledger.load(@spool, release.thread)
  var group = Group {}, repeats = Repeats.new()
  for reply in replies {
    raw = ledger.read_held(@spool, release.thread, reply)
    if repeats.drop_if_seen(reply, raw) { continue }

    message = messages.parse(raw)
    found = directory.expand(edit search, message.envelope.recipients())
    log_unknown(reply, message.envelope.named, found)
    if found.audience.is_empty() {
      @spool.reject_copy(reply, raw)
      Log.line("job {reply}: rejected, because it reaches nobody")
      continue
    }

    bulk = Bulk.of(@letterhead(job), message)
    if not release.is_combined or not group.has_room_for(bulk, @config.max_combined_bytes) {
      @add_group(edit draft, job, release.thread, group)
      group = Group {}
    }

    group.add(message, bulk, thread.still_owed(reply, found.audience))
  }

  @add_group(edit draft, job, release.thread, group)
  Log.line("job {job}: releasing {replies.size} from thread {release.thread}")
  @dispatch(draft)
}

// Gives each person one letter, which has those of the group's replies that were sent to them.
fn Sorter.add_group(self, edit draft: Draft, job: JobId, thread: ThreadId, group: Group) {
  var combined = List<Bundle>()
  for bundle in take group.readers.bundles() {
    if bundle.replies is [only] {
      @add_letter(edit draft, group.replies[only].content, bundle.audience)
    } else {
      combined.push(bundle)
    }
  }

  if combined.is_empty() { return }
  enclosures = group.replies.map(reply => Enclosure.of(reply))
  letter = draft.enclose(enclosures)
  head = @letterhead(job)
  for bundle in combined {
    id = letters.combined_id(head, bundle.replies.map(number => enclosures[number].hash))
    links.link_id(@spool, id, thread)
    combination = Combination { head, replies: runs.of(bundle.replies) }
    divided = batches.divide(bundle.audience, @config.batch_size)
    draft.add_batches(letter, combination, divided, @is_small(bundle.audience))
  }
}
