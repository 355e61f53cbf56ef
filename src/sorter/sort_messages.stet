// Sorts a message that has arrived: finds its audience, and sends it or holds it.
part of sorter

// Sorts a small message, however many lookups it takes. A broad one goes to the slower lane as soon
// as it's known to be broad.
pub fn Sorter.triage(self, arrival: Arrival, edit findings: Findings) {
  // It's only passed on once more people have been found than a small message has.
  claim before SharedLanes.add(task) {
    task is :deliver(_) | :alert(_)
      or (last Search.reaches_more_than(_, limit) returned true and limit == @config.small_audience)
  }

  if findings.is_first_turn() { findings.search.add(arrival.envelope.recipients()) }
  edit search = findings.search
  directory.gather_until(edit search, so_far => @is_broad(so_far))
  if @is_broad(search) {
    SharedLanes.add(:expand(arrival))
  } else {
    @expand(arrival, edit findings)
  }
}

fn Sorter.is_broad(self, search: Search) -> Bool {
  search.reaches_more_than(@config.small_audience)
}

pub fn Sorter.expand(self, arrival: Arrival, edit findings: Findings) {
  directory.gather(edit findings.search)  // Most turns end here, without copying the recipients.

  // An audience is too large to keep while the job is parked, and too slow to build at each turn.
  if @needs_sender(arrival, findings.search) {
    _ = directory.look_up(edit findings.sender, arrival.envelope.sender)
  }

  found = directory.expand(edit findings.search, arrival.envelope.recipients())
  log_unknown(arrival.job, arrival.envelope.named, found)
  @sort(arrival, found, findings.search, edit findings.sender)
}

// Whether a message doesn't reach its sender, and would be held if it were sorted now.
fn Sorter.needs_sender(self, arrival: Arrival, search: Search) -> Bool {
  if not arrival.envelope.is_reply() or not @is_broad(search) { return false }
  if search.reaches(arrival.envelope.sender) { return false }

  fingerprint = fingerprints.of_message(@spool.read_message(arrival.job))
  thread = ledger.load(@spool, arrival.thread)
  thread.would_hold_broad_reply(arrival.job, fingerprint, Clock.now(), @config.policy())
}

fn new_post(arrival: Arrival, raw: [u8], content: Content, reach: Size) -> Post {
  Post {
    job: arrival.job,
    fingerprint: fingerprints.of_message(raw),
    sender: arrival.envelope.sender,
    subject: content.subject(),
    is_reply: arrival.envelope.is_reply(),
    reach,
    at: Clock.now(),
  }
}

// Finishes a message's job, now that its audience is known.
fn Sorter.sort(
  self,
  arrival: Arrival,
  found: Expansion,
  search: Search,
  edit sender_search: Search,
) {
  // The brake is told the message's whole reach, and whether it's a reply.
  claim before admission.admit(_, candidate, policy, _) {
    candidate.thread == arrival.thread
      and candidate.post.job == arrival.job
      and candidate.post.reach == found.audience.size
      and candidate.post.is_reply == arrival.envelope.is_reply()
      and policy == @config.policy()
  }

  // It's told just the people whose own addresses are in To or Cc.
  claim before admission.admit(_, candidate, _, _) {
    every person: Address {
      candidate.named.has(person)
        == any address in arrival.envelope.named { search.belongs_to(address, person) }
    }
  }

  // The message goes to its whole audience only if the brake lets it. Otherwise it goes just to
  // those whom the brake lets it through to, and all else that can go is an explanation, to one
  // person.
  claim before Sorter.add_letter(_, _, letter, audience) {
    (admission.admit returned Admission { verdict: :deliver, .. }
        and identical(audience, found.audience))
      or (any admission.admit returned admitted {
        admitted.verdict is :hold | :hold_and_explain and identical(audience, admitted.let_through)
      })
      or (admission.admit returned Admission { verdict: :hold_and_explain, .. }
        and audience.size == 1
        and any letters.explanation(_, _, _, _) returned told { told == letter })
  }

  claim if succeeds {
    after admission.admit(_, _, _, _) returned Admission { verdict: :deliver, .. } {
      Sorter.add_letter returned _ and Sorter.dispatch returned _
    }
  }

  claim if succeeds {
    after admission.admit(_, _, _, _) returned admitted {
      if admitted.verdict is :hold | :hold_and_explain and not admitted.let_through.is_empty() {
        (any Sorter.add_letter(_, _, _, audience) returned _ {
          identical(audience, admitted.let_through)
        }) and Sorter.dispatch returned _
      }
    }
  }

  // A release leaves out the people that a reply was let through to. So a job that starts again
  // still has to send them their copy, even if its addresses lead to nobody by now.
  claim before Spool.reject_message(_, _) {
    last ledger.load(_, id) returned thread
      and id == arrival.thread
      and not thread.let_through.has(arrival.job)
  }

  // The alert of a hold that it begins is put in line, and no other is.
  claim after admission.admit(_, _, _, _) returned Admission { alert: some(alert), .. } {
    SharedLanes.add(:alert(alert)) called
  }

  claim before SharedLanes.add(task) {
    if task is :alert(alert) {
      any admission.admit returned admitted { admitted.alert == alert }
    }
  }

  var draft = Draft.new(@spool, arrival.job)
  if found.audience.is_empty()
      and not ledger.load(@spool, arrival.thread).let_through.has(arrival.job) {
    Log.line("job {arrival.job}: rejected, because it reaches nobody")
    return @spool.reject_message(arrival.job)
  }

  raw = @spool.read_message(arrival.job)
  content = messages.parse(raw).content
  post = new_post(arrival, raw, content, found.audience.size)
  candidate = Candidate {
    thread: arrival.thread,
    post,
    raw,
    is_automatic: content.is_automatic(),
    named: search.owners_of(arrival.envelope.named),
  }

  // A sender with several addresses is still one person.
  var sender: Person? = none
  admitted = admission.admit(@spool, candidate, @config.policy(), () => {
    sender = find_person(post.sender, found.audience, edit sender_search)
    sender?.address else post.sender
  })

  if admitted.alert is some(alert) { SharedLanes.add(:alert(alert)) }
  match admitted.verdict {
    :deliver => {
      @add_letter(edit draft, content, found.audience)
      Log.line("job {post.job}: sending to {post.reach}")
    }
    :hold | :hold_and_explain => {
      Log.line("job {post.job}: held in thread {arrival.thread}")
      draft.is_for_hold = true
      if not admitted.let_through.is_empty() {
        @add_letter(edit draft, content, admitted.let_through)
        Log.line("job {post.job}: sending to the {admitted.let_through.size} that it names")
      }

      if admitted.verdict is :hold_and_explain { @explain(edit draft, arrival, content, sender) }
    }
    :repeat => Log.line("job {post.job}: dropped, because the same message has already arrived")
  }

  @dispatch(draft)
}

fn Sorter.explain(self, edit draft: Draft, arrival: Arrival, reply: Content, mailbox: Person?) {
  sender = mailbox
    else return Log.line("job {arrival.job}: its sender has no mailbox here, so can't be told")

  head = @letterhead(arrival.job)
  letter = letters.explanation(head, sender.address, arrival.envelope.message_id, reply)
  links.link_letter(@spool, letter, arrival.thread)
  @add_letter(edit draft, letter, Map.of_pairs([(sender.address, sender.server)]))
}

// A list isn't a person, so a reply that claims to be from one can't have everyone written to.
fn find_person(address: Address, audience: Audience, edit search: Search) -> Person? {
  if audience.get(address) is some(server) { return Person { address, server } }
  if directory.look_up(edit search, address).value is :person(person) { person } else { none }
}
