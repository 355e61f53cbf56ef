// Turns jobs into parcels, by deciding who gets what. Each kind of job has a file in sorter/, and
// this one has what they share.
//
// A job that lacks an answer fails with `Unanswered`, and is called again with its findings.
part sorter/sort_messages, sorter/sort_alerts, sorter/sort_releases

import tasks
import ./addresses { Address }
import ./batches
import ./bundles { Bundle, Readers }
import ./config { Config }
import ./directory { Unanswered }
import ./expansion { Audience, Expansion, Person }
import ./fingerprints
import ./lanes { Arrival, Findings, SharedLanes }
import ./ledger/admission { Admission, Candidate }
import ./ledger/alerts { Alert }
import ./ledger/earlier_spools { Repeats }
import ./ledger/ledger
import ./ledger/links
import ./ledger/releases { Release }
import ./letters { Bulk, Enclosure, Letterhead }
import ./messages { Content, Message }
import ./outbox { Combination, Delivery, Draft }
import ./runs
import ./search { Search }
import ./spool { JobId, Spool, ThreadId }
import ./threads { Post }

pub data Sorter { spool: Spool, config: Config }

fn Sorter.letterhead(self, job: JobId) -> Letterhead {
  Letterhead { moderator: @config.moderator, id: job, date: Clock.now() }
}

fn Sorter.add_letter(self, edit draft: Draft, content: Content, audience: Audience) {
  draft.add(content, batches.divide(audience, @config.batch_size), @is_small(audience))
}

fn Sorter.is_small(self, audience: Audience) -> Bool { audience.size <= @config.small_audience }

fn Sorter.dispatch(self, take draft: Draft) {
  for delivery in draft.commit() { @send(delivery) }
}

pub fn Sorter.send(self, delivery: Delivery) {
  if @config.servers.has(delivery.server) {
    SharedLanes.add(:deliver(delivery))
  } else {
    Log.line(
      "batch {delivery.key()}: waiting until the config has a server named {delivery.server}"
    )
  }
}

// The log only names an address that every recipient can see anyway.
fn log_unknown(job: JobId, named: [Address], found: Expansion) {
  for address in found.unknown {
    if named.has(address) {
      Log.line("job {job}: the directory doesn't know {address}")
    } else {
      Log.line("job {job}: the directory doesn't know a hidden address")
    }
  }
}
