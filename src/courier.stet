// Takes batches from the outbox to their mailbox servers.
import json
import web
import ./lanes { Outcome, SharedLanes }
import ./outbox { Delivery }
import ./spool { Spool }

const delivery_timeout = 1m

// A batch leaves the outbox only once its server has answered for it. If that answer is lost, the
// batch is sent again, and the server knows it by its key.
pub fn deliver(from: Spool, delivery: Delivery, server: web.Site) -> Outcome {
  // A batch is only removed once its server has accepted it, or has blamed the batch itself and
  // either a whole copy or both of its halves have been saved.
  claim before outbox.remove(_, removed) {
    removed == delivery and last web.Client.send returned answer and match answer.status() {
      some(200..=299) => true
      some(400 | 413 | 422) => outbox.split(_, delivery) returned _
        or (last outbox.load(_, delivery) returned shipment
          and outbox.give_up(_, delivery, shipment) returned _)
      else => false
    }
  }

  // Nobody is given up because of somebody else's mailbox.
  claim before outbox.give_up(_, _, refused) {
    last web.Client.send returned answer
      and (answer.status() is some(400 | 413) or refused.recipients.size <= 1)
  }

  // Its halves are sent, but only once it can't be.
  claim before SharedLanes.add(_) { outbox.remove(_, delivery) returned _ }
  claim if succeeds {
    after outbox.split(_, _) returned saved {
      every half in saved { SharedLanes.add(:deliver(half)) called }
    }
  }

  claim before outbox.load(_, loaded) { loaded == delivery }

  // Unless it's removed, it's tried again.
  claim if succeeds { result is :failed or outbox.remove returned _ }

  key = delivery.key()
  body = json.encode(outbox.load(from, delivery))
  call = web.Request { method: "POST", headers: [("idempotency-key", key)], body: :json(body) }
  sent = web.Client { site: server, timeout: delivery_timeout }.send("/deliveries", call)
  var halves = List<Delivery>()
  match sent.status() {
    some(200..=299) => {}
    // Only these blame the batch. Any other, such as 404, may be the server's fault or the
    // config's. A 422 blames someone in it, and halving finds one of 500 in 19 requests.
    some(400 | 413 | 422) => {
      shipment = outbox.load(from, delivery)
      if sent.status() == 422 and shipment.recipients.size > 1 {
        halves = outbox.split(from, delivery)
        Log.line("batch {key}: {delivery.server} refused it, so it's being sent in halves")
      } else {
        outbox.give_up(from, delivery, shipment)
        Log.line("batch {key}: {delivery.server} refused it, so it's in refused/")
      }
    }
    else => {
      Log.line("batch {key}: will try {delivery.server} again: {sent}")
      return :failed
    }
  }

  outbox.remove(from, delivery)
  for half in halves { SharedLanes.add(:deliver(half)) }
  :done
}
