// Turns jobs into parcels, by deciding who gets what.
//
// A job that lacks an answer fails with `Unanswered`, and is called again with its findings.
import tasks
import ./addresses { Address }
import ./batches
import ./bundles { Bundle, Readers }
import ./config { Config }
import ./directory { Unanswered }
import ./expansion { Audience, Expansion, Person }
import ./fingerprints
import ./lanes { Arrival, Board, Findings }
import ./ledger/admission { Admission, Candidate }
import ./ledger/alerts { Alert }
import ./ledger/earlier_spools { Repeats }
import ./ledger/ledger
import ./ledger/links
import ./ledger/releases { Release }
import ./letters { Bulk, Enclosure, Letterhead }
import ./messages { Content, Message }
import ./outbox { Combination, Delivery, Draft }
import ./runs
import ./search { Search }
import ./spool { JobId, Spool, ThreadId }
import ./threads { Post }

pub data Sorter { spool: Spool, config: Config }

// Sorts a small message, however many lookups it takes. A broad one goes to the slower lane as soon
// as it's known to be broad.
pub fn Sorter.triage(self, arrival: Arrival, edit findings: Findings) {
  // It's only passed on once more people have been found than a small message has.
  claim before Board.add(task) {
    task is :deliver(_) | :alert(_)
      or (last Search.reaches_more_than(_, limit) returned true and limit == @config.small_audience)
  }

  edit search = findings.search
  if search.size() == 0 { search.add(arrival.envelope.recipients()) }
  directory.gather_until(edit search, so_far => @is_broad(so_far))
  if @is_broad(search) { Board.add(:expand(arrival)) } else { @expand(arrival, edit findings) }
}

fn Sorter.is_broad(self, search: Search) -> Bool {
  search.reaches_more_than(@config.small_audience)
}

pub fn Sorter.expand(self, arrival: Arrival, edit findings: Findings) {
  directory.gather(edit findings.search)  // Most turns end here, without copying the recipients.

  // An audience is too large to keep while the job is parked, and too slow to build at each turn.
  if @needs_sender(arrival, findings.search) {
    _ = directory.look_up(edit findings.sender, arrival.envelope.sender)
  }

  found = directory.expand(edit findings.search, arrival.envelope.recipients())
  log_unknown(arrival.job, arrival.envelope.named, found)
  @sort(arrival, found, findings.search, edit findings.sender)
}

// Whether a message doesn't reach its sender, and would be held if it were sorted now.
fn Sorter.needs_sender(self, arrival: Arrival, search: Search) -> Bool {
  if not arrival.envelope.is_reply() or not @is_broad(search) { return false }
  if search.reaches(arrival.envelope.sender) { return false }

  raw = @spool.read_message(arrival.job)
  least_reach = @config.small_audience + 1
  post = new_post(arrival, raw, messages.parse(raw).content, least_reach)
  ledger.load(@spool, arrival.thread).would_hold(post, @config.policy())
}

fn new_post(arrival: Arrival, raw: [u8], content: Content, reach: Size) -> Post {
  Post {
    job: arrival.job,
    fingerprint: fingerprints.of_message(raw),
    sender: arrival.envelope.sender,
    subject: content.subject(),
    is_reply: arrival.envelope.is_reply(),
    reach,
    at: Clock.now(),
  }
}

// Finishes a message's job, now that its audience is known.
fn Sorter.sort(
  self,
  arrival: Arrival,
  found: Expansion,
  search: Search,
  edit sender_search: Search,
) {
  // The brake is told the message's whole reach, and whether it's a reply.
  claim before admission.admit(_, candidate, policy, _) {
    candidate.thread == arrival.thread
      and candidate.post.job == arrival.job
      and candidate.post.reach == found.audience.size
      and candidate.post.is_reply == arrival.envelope.is_reply()
      and policy == @config.policy()
  }

  // It's told just the people whose own addresses are in To or Cc.
  claim before admission.admit(_, candidate, _, _) {
    every person: Address {
      candidate.named.has(person)
        == any address in arrival.envelope.named { search.belongs_to(address, person) }
    }
  }

  // The message goes to its whole audience only if the brake lets it. Otherwise it goes just to
  // those whom the brake lets it through to, and all else that can go is an explanation, to one
  // person.
  claim before Sorter.add_letter(_, _, letter, audience) {
    (admission.admit returned Admission { verdict: :deliver, .. }
        and identical(audience, found.audience))
      or (any admission.admit returned admitted {
        admitted.verdict is :hold | :hold_and_explain and identical(audience, admitted.let_through)
      })
      or (admission.admit returned Admission { verdict: :hold_and_explain, .. }
        and audience.size == 1
        and any letters.explanation(_, _, _, _) returned told { told == letter })
  }

  claim if succeeds {
    after admission.admit(_, _, _, _) returned Admission { verdict: :deliver, .. } {
      Sorter.add_letter returned _ and Sorter.dispatch returned _
    }
  }

  claim if succeeds {
    after admission.admit(_, _, _, _) returned admitted {
      if admitted.verdict is :hold | :hold_and_explain and not admitted.let_through.is_empty() {
        (any Sorter.add_letter(_, _, _, audience) returned _ {
          identical(audience, admitted.let_through)
        }) and Sorter.dispatch returned _
      }
    }
  }

  // A release leaves out the people that a reply was let through to. So a job that starts again
  // still has to send them their copy, even if its addresses lead to nobody by now.
  claim before Spool.reject_message(_, _) {
    last ledger.load(_, id) returned thread
      and id == arrival.thread
      and not thread.let_through.has(arrival.job)
  }

  // The alert of a hold that it begins is put in line, and no other is.
  claim after admission.admit(_, _, _, _) returned Admission { alert: some(alert), .. } {
    Board.add(:alert(alert)) called
  }

  claim before Board.add(task) {
    if task is :alert(alert) {
      any admission.admit returned admitted { admitted.alert == alert }
    }
  }

  var draft = Draft.new(@spool, arrival.job)
  if found.audience.is_empty()
      and not ledger.load(@spool, arrival.thread).let_through.has(arrival.job) {
    Log.line("job {arrival.job}: rejected, because it reaches nobody")
    return @spool.reject_message(arrival.job)
  }

  raw = @spool.read_message(arrival.job)
  content = messages.parse(raw).content
  post = new_post(arrival, raw, content, found.audience.size)
  candidate = Candidate {
    thread: arrival.thread,
    post,
    raw,
    is_automatic: content.is_automatic(),
    named: search.owners_of(arrival.envelope.named),
  }

  // A sender with several addresses is still one person.
  var sender: Person? = none
  admitted = admission.admit(@spool, candidate, @config.policy(), () => {
    sender = find_person(post.sender, found.audience, edit sender_search)
    sender?.address else post.sender
  })

  if admitted.alert is some(alert) { Board.add(:alert(alert)) }
  match admitted.verdict {
    :deliver => {
      @add_letter(edit draft, content, found.audience)
      Log.line("job {post.job}: sending to {post.reach}")
    }
    :hold | :hold_and_explain => {
      Log.line("job {post.job}: held in thread {arrival.thread}")
      draft.is_for_hold = true
      if not admitted.let_through.is_empty() {
        @add_letter(edit draft, content, admitted.let_through)
        Log.line("job {post.job}: sending to the {admitted.let_through.size} that it names")
      }

      if admitted.verdict is :hold_and_explain { @explain(edit draft, arrival, content, sender) }
    }
    :repeat => Log.line("job {post.job}: dropped, because the same message has already arrived")
  }

  @dispatch(draft)
}

fn Sorter.explain(self, edit draft: Draft, arrival: Arrival, reply: Content, mailbox: Person?) {
  sender = mailbox
    else return Log.line("job {arrival.job}: its sender has no mailbox here, so can't be told")

  head = @letterhead(arrival.job)
  letter = letters.explanation(head, sender.address, arrival.envelope.message_id, reply)
  links.link_letter(@spool, letter, arrival.thread)
  @add_letter(edit draft, letter, Map.of_pairs([(sender.address, sender.server)]))
}

// A list isn't a person, so a reply that claims to be from one can't have everyone written to.
fn find_person(address: Address, audience: Audience, edit search: Search) -> Person? {
  if audience.get(address) is some(server) { return Person { address, server } }
  if directory.look_up(edit search, address).value is :person(person) { person } else { none }
}

// Tells whoever the moderator's address leads to that a thread has become held.
pub fn Sorter.alert(self, alert: Alert, edit search: Search) {
  // It's never held or counted, and it goes to the moderator's people and nobody else.
  claim admission.admit never called
  claim Sorter.add_letter.calls.size <= 1
  claim before Sorter.add_letter(_, _, _, audience) {
    any directory.expand(_, recipients) returned found {
      recipients == [@config.moderator] and identical(audience, found.audience)
    }
  }

  job = alert.job()
  moderators = directory.expand(edit search, [@config.moderator])
  log_unknown(job, [@config.moderator], moderators)

  var draft = Draft.new(@spool, job)
  if moderators.audience.is_empty() {
    Log.line("job {job}: the moderator's alert for thread {alert.thread} reaches nobody")
  } else {
    reply = messages.parse(ledger.read_held(@spool, alert.thread, alert.reply)).content
    letter = letters.alert(@letterhead(job), alert.thread, reply)
    links.link_letter(@spool, letter, alert.thread)
    @add_letter(edit draft, letter, moderators.audience)
    Log.line("job {job}: alerting the moderator to thread {alert.thread}")
  }

  @dispatch(draft)
}

// Sends released replies to the people who are on their lists now, apart from those whom they
// were let through to.
pub fn Sorter.release(self, job: JobId, release: Release, edit search: Search) {
  // Each reply is for the part of its audience that its thread says is still owed it.
  claim before Readers.add(_, _, audience) {
    last ledger.read_held(_, _, reply) returned _
      and last directory.expand returned found
      and last ledger.load(_, id) returned thread
      and id == release.thread
      and audience == thread.still_owed(reply, found.audience)
  }

  if search.size() == 0 {
    replies = @replies_of(job, release)
    @add_recipients(edit search, release.thread, replies)

    // One parcel is quicker than many, so it's only divided if it would have to wait.
    if replies.size > 1 and not release.is_combined {
      directory.gather(edit search) catch Unanswered(_) {
        return @divide(job, release.thread, replies)
      }
    }
  }

  directory.gather(edit search)

  var draft = Draft.new(@spool, job)
  replies = @replies_of(job, release)
  thread = ledger.load(@spool, release.thread)
  var together = List<Message>(), readers = Readers.new(), bulk = Bulk.new()
  var repeats = Repeats.new()
  for reply in replies {
    raw = ledger.read_held(@spool, release.thread, reply)
    if repeats.drop_if_seen(reply, raw) { continue }

    message = messages.parse(raw)
    found = directory.expand(edit search, message.envelope.recipients())
    log_unknown(reply, message.envelope.named, found)
    if found.audience.is_empty() {
      @spool.reject_copy(reply, raw)
      Log.line("job {reply}: rejected, because it reaches nobody")
      continue
    }

    own_bulk = Bulk.of(@letterhead(job), message)
    if not release.is_combined or bulk.plus(own_bulk).max_bytes() > @config.max_combined_bytes {
      @add_bundles(edit draft, job, release.thread, together, readers)
      (together, readers, bulk) = ([], Readers.new(), Bulk.new())
    }

    readers.add(together.size, thread.still_owed(reply, found.audience))
    together.push(message)
    bulk = bulk.plus(own_bulk)
  }

  @add_bundles(edit draft, job, release.thread, together, readers)
  Log.line("job {job}: releasing {replies.size} from thread {release.thread}")
  @dispatch(draft)
}

fn Sorter.replies_of(self, job: JobId, release: Release) -> List<JobId> {
  if release.only_reply is some(reply) { return [reply] }
  releases.replies_of(@spool, release.thread, job)
}

// Gives each reply a job of its own, so that it waits only for its own lists.
fn Sorter.divide(self, job: JobId, thread: ThreadId, replies: [JobId]) {
  var different = List<JobId>(), repeats = Repeats.new()
  for reply in replies {
    raw = ledger.read_held(@spool, thread, reply)
    if not repeats.drop_if_seen(reply, raw) { different.push(reply) }
    _ = tasks.yield_now()
  }

  releases.divide(@spool, job, thread, different)
}

// A release has all its answers before it begins its parcel, so that it only has to begin once.
fn Sorter.add_recipients(self, edit search: Search, thread: ThreadId, replies: [JobId]) {
  for reply in replies {
    raw = ledger.read_held(@spool, thread, reply)
    search.add(messages.parse(raw).envelope.recipients())
    _ = tasks.yield_now()
  }
}

// Gives each person one letter, which has those of these replies that were sent to them.
fn Sorter.add_bundles(
  self,
  edit draft: Draft,
  job: JobId,
  thread: ThreadId,
  replies: [Message],
  readers: Readers,
) {
  var combined = List<Bundle>()
  for bundle in take readers.bundles() {
    if bundle.replies is [only] {
      @add_letter(edit draft, replies[only].content, bundle.audience)
    } else {
      combined.push(bundle)
    }
  }

  if combined.is_empty() { return }
  enclosures = replies.map(reply => Enclosure.of(reply))
  letter = draft.enclose(enclosures)
  head = @letterhead(job)
  for bundle in combined {
    id = letters.combined_id(head, bundle.replies.map(number => enclosures[number].hash))
    links.link_id(@spool, id, thread)
    combination = Combination { head, replies: runs.of(bundle.replies) }
    divided = batches.divide(bundle.audience, @config.batch_size)
    draft.add_batches(letter, combination, divided, @is_small(bundle.audience))
  }
}

fn Sorter.letterhead(self, job: JobId) -> Letterhead {
  Letterhead { moderator: @config.moderator, id: job, date: Clock.now() }
}

fn Sorter.add_letter(self, edit draft: Draft, content: Content, audience: Audience) {
  draft.add(content, batches.divide(audience, @config.batch_size), @is_small(audience))
}

fn Sorter.is_small(self, audience: Audience) -> Bool { audience.size <= @config.small_audience }

fn Sorter.dispatch(self, take draft: Draft) {
  for delivery in draft.commit() { @send(delivery) }
}

pub fn Sorter.send(self, delivery: Delivery) {
  if @config.servers.has(delivery.server) {
    Board.add(:deliver(delivery))
  } else {
    Log.line(
      "batch {delivery.key()}: waiting until the config has a server named {delivery.server}"
    )
  }
}

// The log only names an address that every recipient can see anyway.
fn log_unknown(job: JobId, named: [Address], found: Expansion) {
  for address in found.unknown {
    if named.has(address) {
      Log.line("job {job}: the directory doesn't know {address}")
    } else {
      Log.line("job {job}: the directory doesn't know a hidden address")
    }
  }
}
