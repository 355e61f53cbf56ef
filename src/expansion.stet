// Follows a message's addresses through nested and circular lists to the people behind them. The
// caller does the lookups, in any order.
import ./addresses { Address }

// What the directory says of an address. An alias gives the person's main address.
pub type Entry = person(Person) | list(Members) | unknown

pub data Person { address: Address, server: Text }
pub data Members { people: List<Person>, lists: List<Address> }

// The people who get a message, each with the name of their mailbox server.
pub type Audience = Map<Address, Text>

pub type Expansion {
  pub readonly audience: Audience = Map(),
  pub readonly pending: Set<Address>,  // These have yet to be looked up.
  pub readonly visited: Set<Address> = Set(),
  pub readonly unknown: List<Address> = [],
}
  // No address is looked up twice, so a circle of lists ends.
  claim every address in @pending { not @visited.has(address) }

pub fn Expansion.new(recipients: [Address]) -> Expansion {
  claim result.audience.is_empty() and result.visited.is_empty()
  claim every address: Address { result.pending.has(address) == recipients.has(address) }

  Expansion { pending: Set.of(recipients) }
}

pub spec fn names_person(entry: Entry, address: Address) -> Bool {
  match entry {
    :person(person) => person.address == address
    :list(members) => members.people.any(person => person.address == address)
    :unknown => false
  }
}

pub spec fn names_list(entry: Entry, address: Address) -> Bool {
  entry is :list(members) and members.lists.has(address)
}

// Whether the entry says that this person's mailbox is on this server.
pub spec fn names_mailbox(entry: Entry, address: Address, server: Text) -> Bool {
  match entry {
    :person(person) => person.address == address and person.server == server
    :list(members) =>
      members.people.any(person => person.address == address and person.server == server)
    :unknown => false
  }
}

// Takes in the directory's answer for one address.
pub fn Expansion.visit(edit self, address: Address, entry: Entry) {
  // The entry's people join the audience, and nobody else joins or leaves it.
  claim every other: Address {
    @audience.has(other) == ((old @audience).has(other) or names_person(entry, other))
  }

  // Each of them is on a server that the entry gives for them, and the others stay where they were.
  claim every other, server in @audience {
    if names_person(entry, other) {
      names_mailbox(entry, other, server)
    } else {
      (old @audience).get(other) == server
    }
  }

  // No nested list is missed, and only those are added.
  claim every other: Address {
    @visited.has(other) == (other == address or (old @visited).has(other))
  }

  claim every other: Address {
    @pending.has(other)
      == (not @visited.has(other) and ((old @pending).has(other) or names_list(entry, other)))
  }

  @pending.swap_remove(address)
  @visited.add(address)
  match entry {
    :person(person) => @audience[person.address] = person.server
    :list(members) => {
      add_people(edit @audience, members.people)
      for nested in members.lists {
        if not @visited.has(nested) { @pending.add(nested) }
      }
    }
    :unknown => @unknown.push(address)
  }
}

fn add_people(edit audience: Audience, people: [Person]) {
  claim every address: Address {
    audience.has(address)
      == ((old audience).has(address) or people.any(person => person.address == address))
  }

  claim every address, server in audience {
    if people.any(person => person.address == address) {
      people.any(person => person.address == address and person.server == server)
    } else {
      (old audience).get(address) == server
    }
  }

  for at, next in people {
    invariant every address: Address {
      if people[..at].any(person => person.address == address) {
        people[..at].any(
          person => person.address == address and audience.get(address) == person.server
        )
      } else {
        audience.get(address) == (old audience).get(address)
      }
    }

    audience[next.address] = next.server
  }
}
