// Puts a message to its thread's brake, and saves the verdict before anyone acts on it.
import bytes
import io
import ../addresses { Address }
import ../expansion { Audience }
import ../spool { Spool, ThreadId }
import ../threads { Policy, Post, Thread, Verdict }
import ./alerts { Alert }
import ./earlier_spools
import ./ledger

// A message that has been expanded, with all that its thread needs to know of it.
pub data Candidate {
  thread: ThreadId,
  post: Post,
  raw: [u8],
  is_automatic: Bool = false,
  named: Audience = Map(),  // The people whose own addresses are in its To or Cc.
}

pub data Admission {
  verdict: Verdict,
  alert: Alert?,          // It's a new job, if the message has just begun a hold.
  let_through: Audience,  // These people get the message even though it's held.
}

// Records a message in its thread, and keeps a copy of it if it's held. Only then does it call
// `find_sender`, for the sender's main address. Nothing is saved if that fails.
pub fn admit<E>(
  mail: Spool,
  candidate: Candidate,
  policy: Policy,
  find_sender: fn() -> Address fails E,
) -> Admission {
  // The verdict is the thread's, and the thread is saved as that left it before anyone acts on it.
  claim if succeeds {
    any Thread.admit(admitted, _, _, automatic, people) returned verdict {
      automatic == candidate.is_automatic
        and identical(people, candidate.named)
        and verdict == result.verdict
        and identical(result.let_through, admitted.let_through_to(candidate.post.job))
        and ledger.save(_, candidate.thread, admitted) returned _
    }
  }

  claim Thread.admit.calls.size <= 1

  // A reply is only recorded as held once there's a copy for the moderator to release.
  spec own_copy = ledger.held_file(mail, candidate.thread, candidate.post.job)
  claim before ledger.save(_, _, _) {
    last Thread.admit returned verdict
      and (verdict is :deliver | :repeat or io.save(own_copy, candidate.raw, true) returned _)
  }

  // There's an alert just when a thread that wasn't held is saved as held, and its job is saved
  // first.
  spec own_alert = Alert { thread: candidate.thread, reply: candidate.post.job }
  claim if succeeds {
    any ledger.load(_, loaded_id) returned loaded {
      any ledger.save(_, _, saved) returned _ {
        loaded_id == candidate.thread
          and result.alert
            == if saved.is_held and not loaded.is_held { some(own_alert) } else { none }
      }
    }
  }

  claim before ledger.save(_, _, saved) {
    last ledger.load returned loaded
      and if saved.is_held and not loaded.is_held {
        io.save(mail.job_file(:alerts, own_alert.job()), bytes.encode(own_alert), true) returned _
      } else {
        alerts.queue never called
      }
  }

  (id, job) = (candidate.thread, candidate.post.job)
  whole_file = earlier_spools.fingerprint_of(candidate.raw)
  ledger.with_lock(mail, () => {
    var thread = ledger.load(mail, id), post = copy candidate.post
    earlier_spools.match_fingerprints(mail, id, edit thread, edit post, whole_file)
    if thread.would_hold(post, policy) { post.sender = find_sender() }
    was_held = thread.is_held
    verdict = thread.admit(post, policy, candidate.is_automatic, candidate.named)
    if verdict is :hold | :hold_and_explain {
      io.make_folders(ledger.held_folder(mail, id))
      io.save(ledger.held_file(mail, id, job), candidate.raw)
    }

    var alert: Alert? = none
    if thread.is_held and not was_held { alert = alerts.queue(mail, id, job) }
    ledger.save(mail, id, thread)
    Admission { verdict, alert, let_through: thread.let_through_to(job) }
  })
}
