// Collects the directory's answers for one job, which may stop and go on as they come. They're
// shared with the cache, so a job that waits costs little, however many people are on its lists.
import ./addresses { Address }
import ./expansion { Audience, Entry, Person, names_list, names_person }

pub data Answer { address: Address, entry: Frozen<Entry> }

pub fn Answer.address_count(self) -> Int {
  if @entry.value is :list(members) { members.people.size + members.lists.size } else { 1 }
}

pub type Search {
  pub readonly answers: Map<Address, Frozen<Entry>> = Map(),
  pub readonly pending: Set<Address> = Set(),  // These have yet to be answered.
}
  // So an answer is never replaced by a later one.
  claim every address in @pending { not @answers.has(address) }
  // So once nothing is pending, every nested list has its answer.
  claim every _, entry in @answers {
    if entry.value is :list(members) {
      every nested in members.lists { @answers.has(nested) or @pending.has(nested) }
    }
  }

pub fn Search.new() -> Search { Search {} }

// Returns how many addresses it has met.
pub fn Search.size(self) -> Int { @answers.size + @pending.size }

// Whether it has kept every answer of an earlier search, and dropped none of its addresses.
pub spec fn Search.has_grown_from(self, earlier: Search) -> Bool {
  (every address, entry in earlier.answers { @answers.get(address) == entry })
    and every address in earlier.pending { @answers.has(address) or @pending.has(address) }
}

// Whether a set has these recipients, and every list that's nested in one of its own.
pub spec fn Search.is_closed(self, addresses: Set<Address>, recipients: [Address]) -> Bool {
  (every recipient in recipients { addresses.has(recipient) })
    and every address, entry in @answers {
      every nested: Address {
        if addresses.has(address) and names_list(entry.value, nested) { addresses.has(nested) }
      }
    }
}

pub fn Search.add(edit self, addresses: [Address]) {
  claim every address in addresses { @answers.has(address) or @pending.has(address) }
  claim identical(@answers, old @answers)
  claim every address: Address {
    @pending.has(address)
      == ((old @pending).has(address) or (addresses.has(address) and not @answers.has(address)))
  }

  for address in addresses {
    if not @answers.has(address) { @pending.add(address) }
  }
}

// An answer that it isn't waiting for changes nothing.
pub fn Search.learn(edit self, answer: Answer) {
  spec is_wanted = (old @pending).has(answer.address)

  // It keeps the answer, and all the others that it had.
  claim if is_wanted {
    @answers.get(answer.address) == answer.entry
  } else {
    identical(self, old self)
  }

  claim every other: Address {
    other == answer.address or @answers.get(other) == (old @answers).get(other)
  }

  // It still needs every other address.
  claim every other in old @pending { @pending.has(other) == (other != answer.address) }

  // It comes to need only the lists that are nested in one that it needed.
  claim every address in @pending {
    (old @pending).has(address)
      or ((old @pending).has(answer.address)
        and answer.entry.value is :list(members)
        and members.lists.has(address))
  }

  if not @pending.has(answer.address) { return }
  if answer.entry.value is :list(members) { @add(members.lists) }

  // In this order, the new key takes the old one's memory. In the other, the jobs of a storm trade
  // their blocks, and the scattered heap makes them much slower to sort.
  @pending.swap_remove(answer.address)
  @answers[answer.address] = answer.entry
}

// Whether the directory says that this address is the person's own, as their main one or an alias.
pub spec fn Search.belongs_to(self, address: Address, person: Address) -> Bool {
  @answers.get(address) is some(entry) and entry.value is :person(owner) and owner.address == person
}

// Returns the people whose own addresses these are. A list or an unknown address adds nobody.
pub fn Search.owners_of(self, addresses: [Address]) -> Audience {
  require addresses.all(address => @answers.has(address))

  claim every person: Address {
    result.has(person) == any address in addresses { @belongs_to(address, person) }
  }

  claim every person, server in result {
    any address in addresses {
      @answers[address].value == :person(Person { address: person, server })
    }
  }

  var owners: Audience = Map()
  for address in addresses {
    if @answers[address].value is :person(owner) { owners[owner.address] = owner.server }
  }

  owners
}

spec fn Search.has_found(self, person: Address) -> Bool {
  any _, entry in @answers { names_person(entry.value, person) }
}

// Whether the answers so far name this person.
pub fn Search.reaches(self, person: Address) -> Bool {
  claim result == @has_found(person)

  @answers.any((_, entry) => match entry.value {
    :person(found) => found.address == person
    :list(members) => members.people.any(found => found.address == person)
    :unknown => false
  })
}

// Whether the answers so far name more than `limit` different people. It stops once they do.
pub fn Search.reaches_more_than(self, limit: Size) -> Bool {
  claim every audience: Audience {
    if every person: Address { audience.has(person) == @has_found(person) } {
      result == (audience.size > limit)
    }
  }

  var people = Set<Address>()
  for _, entry in @answers {
    invariant people.size <= limit
    invariant every person in people { @has_found(person) }
    invariant every address, earlier in @answers {
      every person: Address {
        if not _rest.has(address) and names_person(earlier.value, person) { people.has(person) }
      }
    }

    spec known = people
    match entry.value {
      :person(person) => people.add(person.address)
      :list(members) => for at, person in members.people {
        invariant every other in people { @has_found(other) }
        invariant every other in known { people.has(other) }
        invariant every other in members.people[..at] { people.has(other.address) }

        if people.size > limit { break }
        people.add(person.address)
      }
      :unknown => {}
    }

    if people.size > limit {
      prove every audience: Audience {
        if every person in people { audience.has(person) } { people.size <= audience.size }
      } by {
        pigeonhole(people.keys(), person => person, audience.keys())
      }

      return true
    }
  }

  prove every audience: Audience {
    if every person, _ in audience { people.has(person) } { audience.size <= people.size }
  } by {
    pigeonhole(audience.keys(), person => person, people.keys())
  }

  false
}
