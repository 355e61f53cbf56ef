// Divides an audience among its mailbox servers.
import ./addresses { Address }
import ./expansion { Audience }

pub type BatchSize = Int where it >= 1

pub data Batch { server: Text, recipients: List<Address> }

spec fn copies_for(address: Address, batches: [Batch]) -> Int {
  batches.sum(batch => batch.recipients.count(each => each == address))
}

pub fn divide(audience: Audience, max_size: BatchSize) -> List<Batch> {
  // Each person in the audience gets one copy, and nobody else gets any.
  claim every address: Address {
    copies_for(address, result) == if audience.has(address) { 1 } else { 0 }
  }

  // A server is only told of its own mailboxes.
  claim every batch in result {
    every address in batch.recipients { audience.get(address) == batch.server }
  }

  claim every batch in result { 1 <= batch.recipients.size <= max_size }

  var batches = List<Batch>(), latest = Map<Text, Size>()
  for address, server in audience {
    invariant every name, at in latest { at < batches.size and batches[at].server == name }

    if latest.get(server) is some(at) and batches[at].recipients.size < max_size {
      batches[at].recipients.push(address)
    } else {
      latest[server] = batches.size
      batches.push(Batch { server, recipients: [address] })
    }
  }

  batches
}

test "each server's batches are filled before another is started" {
  audience: Audience =
    Map.of_pairs([("a@co", "east"), ("b@co", "west"), ("c@co", "east"), ("d@co", "east")])
  expect divide(audience, 2) == [
    Batch { server: "east", recipients: ["a@co", "c@co"] },
    Batch { server: "west", recipients: ["b@co"] },
    Batch { server: "east", recipients: ["d@co"] },
  ]
  expect divide(Map(), 2).is_empty()
}
