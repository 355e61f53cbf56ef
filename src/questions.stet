// The questions for the directory that are open, or waiting to be.
import ./addresses { Address }

// What decides a question's place, about the job that's asking it.
pub data Rank {
  size: Int,                   // how many addresses it has met
  may_be_storm: Bool = false,  // whether it's a broad reply or a release
}

data Queued { address: Address, rank: Rank, number: Int }

pub type Questions {
  pub readonly open: Set<Address> = Set(),
  pub readonly waiting: Set<Address> = Set(),
  // An address is here once for each job that asked, so the best rank decides its place.
  queue: Heap<Queued> = Heap(),
  count: Int = 0,
}
  claim every address in @waiting { not @open.has(address) }
  // So a question that's waiting comes up in the end.
  claim every address in @waiting {
    any queued in @queue.items() { queued.address == address }
  }
  claim is_heap(@queue.items(), comes_before)

pub fn Questions.new() -> Questions { Questions {} }

pub fn Questions.has(self, address: Address) -> Bool { @open.has(address) or @waiting.has(address) }

// A storm's jobs go last, and otherwise small ones go first. So a storm can't keep other mail
// waiting, whether each of its replies names one person or a crowd.
fn comes_before(a: Queued, b: Queued) -> Bool {
  (a.rank.may_be_storm, a.rank.size, a.number) < (b.rank.may_be_storm, b.rank.size, b.number)
}

// Returns true if it's a new question.
pub fn Questions.add(edit self, address: Address, rank: Rank) -> Bool {
  claim @has(address) and @open == old @open
  claim result == not (old self).has(address)
  claim every other: Address {
    other == address or @waiting.has(other) == (old @waiting).has(other)
  }

  if @open.has(address) { return false }
  @count += 1
  @queue.push(Queued { address, rank, number: @count }, comes_before)
  @waiting.add(address)
}

// Opens the next question, which stays open until `finish` is called.
pub fn Questions.start(edit self) -> Address? {
  // The directory is never asked something that it's still answering.
  claim if result is some(address) { not (old @open).has(address) and @open.has(address) }
  claim every address in old @open { @open.has(address) }

  // It opens one whenever any is waiting, and the others still wait.
  claim (result is none) == (old @waiting).is_empty()
  claim if result is some(address) { (old @waiting).has(address) }
  claim every address: Address {
    @waiting.has(address) == ((old @waiting).has(address) and result != address)
      and @open.has(address) == ((old @open).has(address) or result == address)
  }

  claim terminates

  loop {
    invariant identical(@waiting, old @waiting) and identical(@open, old @open)
    invariant every address in @waiting {
      any queued in @queue.items() { queued.address == address }
    }

    invariant is_heap(@queue.items(), comes_before)
    decreases @queue.size

    next = try @queue.pop(comes_before)
    if @waiting.swap_remove(next.address) {
      @open.add(next.address)
      return next.address
    }
  }
}

pub fn Questions.finish(edit self, address: Address) {
  // So it can be asked again.
  claim every other: Address {
    @open.has(other) == ((old @open).has(other) and other != address)
  }

  claim identical(@waiting, old @waiting)

  @open.swap_remove(address)
}

test "the smallest job's question goes first, even if a larger one asked it earlier" {
  var questions = Questions.new()
  for address in [Address("a@co"), "b@co", "c@co"] {
    expect questions.add(address, Rank { size: 30 })
  }

  expect not questions.add("c@co", Rank { size: 1 })
  expect List.filled_by(4, _ => questions.start()) == ["c@co", "a@co", "b@co", none]
}
