// Turns jobs into parcels, by deciding who gets what.
import ./batches
import ./config { Config }
import ./directory { Directory }
import ./expansion { Audience, Expansion }
import ./lanes { Arrival, Board, Outcome }
import ./ledger
import ./messages { Content, Envelope }
import ./outbox { Delivery, Draft }
import ./spool { JobId, Spool }
import ./threads { Post }

pub data Sorter { spool: Spool, config: Config, directory: Directory }

// Sorts a message at once if that takes few lookups, and otherwise passes it to the slower lane.
pub fn Sorter.triage(self, arrival: Arrival) -> Outcome {
  match @directory.expand_quickly(arrival.envelope.recipients(), @config.small_audience) {
    :whole(found) => @sort(arrival, found)
    :too_large => Board.add(:expand(arrival))
    :busy => return :busy
  }

  :done
}

pub fn Sorter.expand(self, arrival: Arrival) -> Outcome {
  @sort(arrival, @directory.expand(arrival.envelope.recipients()))
  :done
}

// Finishes a message's job, now that its audience is known.
fn Sorter.sort(self, arrival: Arrival, found: Expansion) {
  log_unknown(arrival.job, arrival.envelope, found)
  var draft = Draft.new(@spool, arrival.job)
  if found.audience.is_empty() {
    Log.line("{arrival.job}: rejected, because it reaches nobody")
    return @spool.reject_job(arrival.job)
  }

  raw = @spool.read_job(arrival.job)
  content = messages.parse(raw).content
  post = Post {
    job: arrival.job,
    fingerprint: ledger.fingerprint(raw),
    sender: arrival.envelope.sender,
    subject: content.subject(),
    is_reply: arrival.envelope.ancestor is not none,
    reach: found.audience.size,
    at: Clock.now(),
  }

  match ledger.admit(@spool, arrival.thread, post, raw, @config.policy()) {
    :deliver => {
      @add_letter(edit draft, content, found.audience)
      Log.line("{post.job}: sending to {post.reach}")
    }
    :hold | :hold_and_explain => Log.line("{post.job}: held in thread {arrival.thread}")
    :repeat => Log.line("{post.job}: dropped, because the same message has already arrived")
  }

  @dispatch(draft)
}

fn Sorter.add_letter(self, edit draft: Draft, content: Content, audience: Audience) {
  is_small = audience.size <= @config.small_audience
  draft.add(content, batches.divide(audience, @config.batch_size), is_small)
}

fn Sorter.dispatch(self, take draft: Draft) {
  for delivery in draft.commit() { @send(delivery) }
}

pub fn Sorter.send(self, delivery: Delivery) {
  if @config.servers.has(delivery.server) {
    Board.add(:deliver(delivery))
  } else {
    Log.line("{delivery.key()}: waiting until the config has a server named {delivery.server}")
  }
}

// The log only names an address that every recipient can see anyway.
fn log_unknown(job: JobId, envelope: Envelope, found: Expansion) {
  for address in found.unknown {
    if envelope.named.has(address) {
      Log.line("{job}: the directory doesn't know {address}")
    } else {
      Log.line("{job}: the directory doesn't know a hidden address")
    }
  }
}
