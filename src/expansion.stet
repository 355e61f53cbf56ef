// Follows a message's addresses through nested and circular lists to the people behind them. The
// caller does the lookups, in any order.
import ./addresses { Address }

// What the directory says of an address. An alias gives the person's main address.
pub type Entry = person(Person) | list(Members) | unknown

pub data Person { address: Address, server: Text }
pub data Members { people: List<Person>, lists: List<Address> }

// The people who get a message, each with the name of their mailbox server.
pub type Audience = Map<Address, Text>

pub type Expansion {
  pub readonly audience: Audience = Map(),
  pub readonly pending: Set<Address>,  // These have yet to be looked up.
  pub readonly visited: Set<Address> = Set(),
  pub readonly unknown: List<Address> = [],
}
  // No address is looked up twice, so a circle of lists ends.
  claim every address in @pending { not @visited.has(address) }

pub fn Expansion.new(recipients: [Address]) -> Expansion {
  claim result.audience.is_empty() and result.visited.is_empty()
  claim every address: Address { result.pending.has(address) == recipients.has(address) }

  Expansion { pending: Set.of(recipients) }
}

spec fn names_person(entry: Entry, address: Address) -> Bool {
  match entry {
    :person(person) => person.address == address
    :list(members) => members.people.any(person => person.address == address)
    :unknown => false
  }
}

// Takes in the directory's answer for one address.
pub fn Expansion.visit(edit self, address: Address, entry: Entry) {
  // The entry's people join the audience, and nobody else joins or leaves it.
  claim every other: Address {
    @audience.has(other) == ((old @audience).has(other) or names_person(entry, other))
  }

  // No nested list is missed, and only those are added.
  claim every other: Address {
    @visited.has(other) == (other == address or (old @visited).has(other))
  }

  claim every other: Address {
    @pending.has(other)
      == (not @visited.has(other)
        and ((old @pending).has(other) or (entry is :list(members) and members.lists.has(other))))
  }

  @pending.swap_remove(address)
  @visited.add(address)
  match entry {
    :person(person) => @audience[person.address] = person.server
    :list(members) => {
      for person in members.people { @audience[person.address] = person.server }
      for nested in members.lists {
        if not @visited.has(nested) { @pending.add(nested) }
      }
    }
    :unknown => @unknown.push(address)
  }
}
