// Collects the directory's answers for one job, which may stop and go on as they come. They're
// shared with the cache, so a job that waits costs little, however many people are on its lists.
import ./addresses { Address }
import ./expansion { Entry }

pub data Answer { address: Address, entry: Frozen<Entry> }

pub fn Answer.address_count(self) -> Int {
  if @entry.value is :list(members) { members.people.size + members.lists.size } else { 1 }
}

pub type Search {
  pub readonly answers: Map<Address, Frozen<Entry>> = Map(),
  pub readonly pending: Set<Address> = Set(),  // These have yet to be answered.
}
  // So once nothing is pending, every nested list has its answer.
  claim every _, entry in @answers {
    if entry.value is :list(members) {
      every nested in members.lists { @answers.has(nested) or @pending.has(nested) }
    }
  }

pub fn Search.new() -> Search { Search {} }

// Returns how many addresses it has met.
pub fn Search.size(self) -> Int { @answers.size + @pending.size }

pub fn Search.add(edit self, addresses: [Address]) {
  claim every address in addresses { @answers.has(address) or @pending.has(address) }

  for address in addresses {
    if not @answers.has(address) { @pending.add(address) }
  }
}

// An answer that it isn't waiting for changes nothing.
pub fn Search.learn(edit self, answer: Answer) {
  // It comes to need only the lists that are nested in one that it needed.
  claim every address in @pending {
    (old @pending).has(address)
      or ((old @pending).has(answer.address)
        and answer.entry.value is :list(members)
        and members.lists.has(address))
  }

  if not @pending.has(answer.address) { return }
  if answer.entry.value is :list(members) { @add(members.lists) }
  @answers[answer.address] = answer.entry
  @pending.swap_remove(answer.address)
}

// Whether the answers so far name more than `limit` different people. It stops once they do.
pub fn Search.reaches_more_than(self, limit: Size) -> Bool {
  var people = Set<Address>()
  for _, entry in @answers {
    match entry.value {
      :person(person) => people.add(person.address)
      :list(members) => for person in members.people {
        if people.size > limit { break }
        people.add(person.address)
      }
      :unknown => {}
    }

    if people.size > limit { return true }
  }

  false
}
