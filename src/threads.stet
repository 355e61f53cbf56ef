// The brake. A thread records its messages, and decides which of them wait for a moderator.
import bytes { Bytes }
import ./addresses { Address }
import ./expansion { Audience }
import ./spool { JobId }

pub data Policy {
  small_audience: Size,  // A message is broad if it reaches more people than this.
  // A thread has run away once its replies have caused this many deliveries within the window.
  max_deliveries: Int,
  window: Duration,
}

fn Policy.may_hold(self, is_reply: Bool, reach: Size) -> Bool {
  is_reply and reach > @small_audience
}

// A message that has been expanded.
pub data Post {
  job: JobId,
  fingerprint: Text,  // It's the same only for a second copy of the same message.
  sender: Address,
  subject: Text,
  is_reply: Bool,
  reach: Size,  // How many deliveries it causes.
  at: Moment,
}

pub type Status = passed | held | decided(Decision)

// A release names the job that sends the reply.
pub type Decision = release(JobId) | discard

pub data Record {
  post: Post,
  status: Status,
  growth: Size = 0,  // How many of its deliveries count toward the thread's limit.
}

// Whether this job brought the message and it was held, whatever has been decided since.
fn Record.was_held_for(self, job: JobId) -> Bool { @post.job == job and @status is not :passed }

spec fn Record.is_released_by(self, job: JobId) -> Bool {
  @status is :decided(:release(releaser)) and releaser == job
}

pub type Thread {
  pub readonly records: List<Record> = [],
  pub readonly is_held: Bool = false,
  // The senders who have been told of the hold, each with the reply that the explanation answers.
  pub readonly explained: Map<Address, JobId> = Map(),
  // It's true of a thread that an earlier version saved. See ledger/earlier_spools.stet.
  pub readonly needs_new_fingerprints: Bool = true,
  // The people who get a held reply without a moderator. One that's held whole isn't here.
  pub readonly let_through: Map<JobId, Audience> = Map(),
}

pub Thread is Bytes { is_saved = true }

pub fn Thread.new() -> Thread { Thread { needs_new_fingerprints: false } }

// Gives these jobs' records new fingerprints.
pub fn Thread.renew_fingerprints(edit self, renewed: Map<JobId, Text>) {
  claim identical(self, Thread { ..old self, records: @records, needs_new_fingerprints: false })
  claim @records == (old @records).map(record => {
    fingerprint = renewed.get(record.post.job) else record.post.fingerprint
    Record { ..record, post: Post { ..record.post, fingerprint } }
  })

  @needs_new_fingerprints = false
  for edit record in @records {
    if renewed.get(record.post.job) is some(fingerprint) { record.post.fingerprint = fingerprint }
  }
}

pub type Verdict = deliver | hold | hold_and_explain | repeat

// Returns how many deliveries the thread's replies have caused within the window. That includes any
// that seem to be in the future, so setting the clock back doesn't release the brake.
fn Thread.growth(self, now: Moment, window: Duration) -> Int {
  claim result == recent_deliveries(@records, now, window)

  var total = 0
  for record in @records {
    if now - record.post.at < window { total += record.growth }
  }

  total
}

spec fn recent_deliveries(records: [Record], now: Moment, window: Duration) -> Int {
  records.sum(record => if now - record.post.at < window { record.growth } else { 0 })
}

spec fn has_seen(thread: Thread, post: Post) -> Bool {
  thread.records.any(record => record.post.fingerprint == post.fingerprint)
}

// Decides what happens to a message. A job that starts again after a crash gets the same verdict.
// `named` has the people whose own addresses are in its To or Cc.
pub fn Thread.admit(
  edit self,
  post: Post,
  policy: Policy,
  is_automatic: Bool = false,
  named: Audience = Map(),
) -> Verdict {
  spec is_new = not has_seen(old self, post)
  spec is_broad_reply = post.is_reply and post.reach > policy.small_audience

  // A new message is held just when it's a broad reply, and its thread is held or has run away.
  claim if is_new {
    has_run_away = recent_deliveries(old @records, post.at, policy.window) >= policy.max_deliveries
    if is_broad_reply and (old @is_held or has_run_away) {
      result is :hold | :hold_and_explain and @is_held
    } else {
      result is :deliver and @is_held == old @is_held
    }
  }

  // A small message always goes, and no broad reply gets past a hold, whatever the numbers are.
  claim if is_new and post.reach <= policy.small_audience { result is :deliver }
  claim if is_new and is_broad_reply and old @is_held { result is not :deliver }

  // A new message is recorded as it's treated, and one that has been seen changes nothing.
  claim if is_new {
    status: Status = if result is :deliver { :passed } else { :held }
    growth = if result is :deliver and post.is_reply { post.reach } else { 0 }
    @records == old @records + [Record { post, status, growth }]
  } else {
    identical(self, old self)
  }

  claim (result is :hold | :hold_and_explain) == (old self).would_hold(post, policy)

  // Only the job that first brought a message can deliver it.
  claim if result is :deliver {
    @records.any(record => record.post.job == post.job and record.status is :passed)
  }

  // A sender whose reply is held is owed an explanation, and only one job ever sends it.
  claim if is_new and not is_automatic and result is not :deliver { @explained.has(post.sender) }
  claim if is_new and not is_automatic and result is :hold { (old @explained).has(post.sender) }
  claim if result is :hold_and_explain { @explained.get(post.sender) == post.job }
  claim every sender, job in old @explained { @explained.get(sender) == job }

  // An automatic reply is never chosen for that, so its sender's next reply still can be.
  claim if is_automatic { identical(@explained, old @explained) }

  // A new reply that's held is let through to all whom it names, unless they're too many or it's
  // automatic.
  spec is_personal = not is_automatic and 0 < named.size <= policy.small_audience
  claim if is_new and result is not :deliver and is_personal {
    identical(@let_through.get(post.job), some(named))
  } else {
    identical(@let_through, old @let_through)
  }

  // It's no way around the brake: no reply gains a reader that it doesn't name, or more than a few.
  claim every job, people in @let_through {
    identical((old @let_through).get(job), some(people))
      or (job == post.job
        and people.size <= policy.small_audience
        and every person, _ in people { named.has(person) })
  }

  claim every job, people in old @let_through {
    job == post.job or identical(@let_through.get(job), some(people))
  }

  if @records.first_where(record => record.post.fingerprint == post.fingerprint) is some(earlier) {
    if earlier.post.job != post.job { return :repeat }
    return if earlier.status is :passed { :deliver } else { @held_verdict(post) }
  }

  if not @must_hold(post, policy) {
    @records.push(Record {
      post,
      status: :passed,
      growth: if post.is_reply { post.reach } else { 0 },
    })

    return :deliver
  }

  @is_held = true
  @records.push(Record { post, status: :held })
  if not is_automatic and not @explained.has(post.sender) { @explained[post.sender] = post.job }
  if not is_automatic and 0 < named.size <= policy.small_audience { @let_through[post.job] = named }
  @held_verdict(post)
}

// Whether `admit` would hold this message. That doesn't depend on its sender.
pub fn Thread.would_hold(self, post: Post, policy: Policy) -> Bool {
  earlier = @records.first_where(record => record.post.fingerprint == post.fingerprint)
    else return @must_hold(post, policy)

  earlier.was_held_for(post.job)
}

// Whether `admit` would hold this job's broad reply. How broad it is makes no difference, so this
// can be asked before its audience has been built.
pub fn Thread.would_hold_broad_reply(
  self,
  job: JobId,
  fingerprint: Str,
  now: Moment,
  policy: Policy,
) -> Bool {
  claim every post: Post {
    is_broad_reply = post.is_reply and post.reach > policy.small_audience
    if is_broad_reply and post.job == job and post.fingerprint == fingerprint and post.at == now {
      result == @would_hold(post, policy)
    }
  }

  earlier = @records.first_where(record => record.post.fingerprint == fingerprint)
    else return @is_braking(now, policy)

  earlier.was_held_for(job)
}

fn Thread.must_hold(self, post: Post, policy: Policy) -> Bool {
  policy.may_hold(post.is_reply, post.reach) and @is_braking(post.at, policy)
}

// Whether it would hold a new broad reply.
pub fn Thread.is_braking(self, now: Moment, policy: Policy) -> Bool {
  @is_held or @growth(now, policy.window) >= policy.max_deliveries
}

fn Thread.held_verdict(self, post: Post) -> Verdict {
  if @explained.get(post.sender) == post.job { :hold_and_explain } else { :hold }
}

pub fn Thread.waiting(self) -> List<Post> {
  // It has each reply that's held, and none that has been passed, released or discarded.
  claim every post: Post {
    result.count_of(post)
      == @records.count(record => record.post == post and record.status is :held)
  }

  @records.filter(record => record.status is :held).map(record => record.post)
}

// Returns the replies that a release has to send.
pub fn Thread.released_by(self, job: JobId) -> List<JobId> {
  // It has the replies that this job released, each as often as it's recorded, and no others.
  claim every reply: JobId {
    result.count_of(reply)
      == @records.count(record => record.post.job == reply and record.is_released_by(job))
  }

  // They're in the order that they arrived, since job ids sort by time.
  claim result.is_sorted()

  released = @records.filter(record => record.status == :decided(:release(job)))
  released.map(record => record.post.job).sorted()
}

// Returns the people who get a held reply from its own job, whatever the moderator decides.
pub fn Thread.let_through_to(self, reply: JobId) -> Audience { @let_through.get(reply) else Map() }

// Returns the part of a reply's audience that its release has to send it to.
pub fn Thread.still_owed(self, reply: JobId, audience: Audience) -> Audience {
  // Nobody gets a second copy, and nobody else is left out.
  claim every person: Address {
    has_it = @let_through.get(reply) is some(people) and people.has(person)
    result.get(person) == if has_it { none } else { audience.get(person) }
  }

  var owed = copy audience
  for person, _ in @let_through_to(reply) { _ = owed.swap_remove(person) }
  owed
}

pub data NotWaiting { reply: JobId }

pub NotWaiting is Shown {
  fn text(self) -> LogLine { "reply {@reply} isn't waiting in that thread" }
}

// Releases or discards all of these replies, or none if any of them isn't waiting.
pub fn Thread.decide(edit self, replies: [JobId], decision: Decision) {
  claim succeeds == every reply in replies {
    (old @records).any(record => record.post.job == reply and record.status is :held)
  }

  claim if fails { identical(self, old self) }
  claim identical(self, Thread { ..old self, records: @records })

  // Only a waiting reply is decided, so none is released twice, or after it was discarded.
  claim @records.size == (old @records).size
  claim if succeeds {
    every at, before in old @records {
      is_chosen = before.status is :held and replies.has(before.post.job)
      @records[at]
        == if is_chosen { Record { ..before, status: :decided(decision) } } else { before }
    }
  }

  for reply in replies {
    is_waiting = @records.any(record => record.post.job == reply and record.status is :held)
    if not is_waiting { fail NotWaiting { reply } }
  }

  for edit record in @records {
    if record.status is :held and replies.has(record.post.job) {
      record.status = :decided(decision)
    }
  }
}

// Lifts the hold, and starts measuring growth afresh. The replies that are waiting still wait.
pub fn Thread.reopen(edit self) {
  claim not @is_held and identical(@explained, old @explained)
  claim @records == (old @records).map(record => Record { ..record, growth: 0 })

  @is_held = false
  for edit record in @records { record.growth = 0 }
}

// Drops the records from before `cutoff` that nothing depends on. `unfinished` has the jobs that
// are still in the spool.
pub fn Thread.forget(edit self, cutoff: Moment, unfinished: Set<JobId>) {
  // A reply is kept for as long as it waits for a moderator, or for the worker to send it.
  claim every record in old @records {
    is_being_released = record.status is :decided(:release(job)) and unfinished.has(job)
    if record.status is :held or is_being_released or record.post.at >= cutoff {
      @records.has(record)
    }
  }

  // A job that's still in the queue may start again, and has to get the same verdict.
  claim every record in old @records {
    if unfinished.has(record.post.job) { @records.has(record) }
  }

  // Nothing else is kept, and nothing is added or repeated.
  claim every record in @records {
    record.post.at >= cutoff
      or record.status is :held
      or unfinished.any(job => job == record.post.job or record.is_released_by(job))
  }

  claim every record: Record { @records.count_of(record) <= (old @records).count_of(record) }
  claim every record in @records { (old @records).has(record) }
  claim identical(self, Thread { ..old self, records: @records, let_through: @let_through })

  // Whom a reply was let through to is kept for just as long as its record is.
  claim every job: JobId {
    is_kept = @records.any(record => record.post.job == job)
    identical(@let_through.get(job), if is_kept { (old @let_through).get(job) } else { none })
  }

  @records.retain(record => {
    record.post.at >= cutoff or unfinished.has(record.post.job) or match record.status {
      :held => true
      :decided(:release(job)) => unfinished.has(job)
      :passed | :decided(:discard) => false
    }
  })

  kept = Set.of(@records.map(record => record.post.job))
  @let_through.retain((job, _) => kept.has(job))
}
