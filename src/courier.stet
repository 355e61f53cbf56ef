// Takes batches from the outbox to their mailbox servers.
import io
import json
import web
import ./lanes { Outcome }
import ./outbox { Delivery }
import ./spool { Spool }

const delivery_timeout = 1m

// A batch leaves the outbox only once its server has answered for it. If that answer is lost, the
// batch is sent again, and the server knows it by its key.
pub fn deliver(from: Spool, delivery: Delivery, server: web.Site) -> Outcome {
  // A batch is only removed once its server has accepted it, or has blamed the batch itself and a
  // whole copy has been saved.
  claim before outbox.remove(_, removed) {
    removed == delivery and last web.Client.send returned answer and match answer.status() {
      some(200..=299) => true
      some(400 | 413 | 422) => last outbox.load(_, delivery) returned shipment
        and any io.save(_, kept, is_durable) returned _ {
          is_durable and kept == json.encode(shipment).bytes
        }
      else => false
    }
  }

  // Nobody is given up because of somebody else's mailbox.
  claim before io.save(_, _, _) {
    last web.Client.send returned answer
      and (answer.status() is some(400 | 413)
        or (last outbox.load(_, delivery) returned shipment and shipment.recipients.size <= 1))
  }

  claim before outbox.load(_, loaded) { loaded == delivery }

  // Unless it's removed, it's tried again.
  claim if succeeds { result is :failed or outbox.remove returned _ }

  key = delivery.key()
  body = json.encode(outbox.load(from, delivery))
  call = web.Request { method: "POST", headers: [("idempotency-key", key)], body: :json(body) }
  sent = web.Client { site: server, timeout: delivery_timeout }.send("/deliveries", call)
  match sent.status() {
    some(200..=299) => {}
    // Only these blame the batch. Any other, such as 404, may be the server's fault or the
    // config's.
    some(400 | 413 | 422) => {
      io.save("{from.folder(:refused)}/{key}", body)
      Log.line("batch {key}: {delivery.server} refused it, so it's in refused/")
    }
    else => {
      Log.line("batch {key}: will try {delivery.server} again: {sent}")
      return :failed
    }
  }

  outbox.remove(from, delivery)
  :done
}
