// Works out who gets which of the replies that go out together. They may have had different
// audiences, and a combined message mustn't show anyone a reply that wasn't sent to them.
import ./addresses { Address }
import ./expansion { Audience }

// Most people get the same replies, so they share one selection, and don't each have a list. But
// each held reply may have been let through to someone different, and then there are about as many
// selections as pairs of replies. So a selection is kept as one step from an earlier one.
pub type Readers {
  steps: List<Step?> = [none],  // The first selection is empty.
  selections: ProofOnly<List<List<Int>>> = proof_only([[]]),
  people: Map<Address, Reader> = Map(),
}
  claim @selections.size > 0 and @selections[0].is_empty()
  claim spells_out(@steps, @selections)
  claim every _, reader in @people { reader.selection < @selections.size }

data Step { earlier: Size, reply: Int }

spec fn spells_out(steps: [Step?], selections: [List<Int>]) -> Bool {
  steps.size == selections.size and every at, last in steps {
    if last is some(step) {
      step.earlier < at and selections[at] == selections[step.earlier] + [step.reply]
    } else {
      selections[at].is_empty()
    }
  }
}

data Reader { server: Text, selection: Size }

// The numbers of the replies that were sent to this person, in order.
spec fn Readers.replies_for(self, address: Address) -> [Int] {
  if @people.get(address) is some(reader) { @selections[reader.selection] } else { [] }
}

spec fn Readers.is_on(self, address: Address, server: Text) -> Bool {
  @people.get(address) is some(reader) and reader.server == server
}

pub fn Readers.new() -> Readers {
  claim every address: Address { result.replies_for(address).is_empty() }

  Readers {}
}

pub fn Readers.add(edit self, reply: Int, audience: Audience) {
  claim every address: Address {
    before = (old self).replies_for(address)
    @replies_for(address) == if audience.has(address) { before + [reply] } else { before }
  }

  // A person's server is the one in the latest audience that had them.
  claim every address, server in audience { @is_on(address, server) }
  claim every address, reader in old @people {
    audience.has(address) or @is_on(address, reader.server)
  }

  // For each selection that has been met, the one that has this reply as well.
  var extended = Map<Size, Size>()
  for address, server in audience {
    invariant spells_out(@steps, @selections)
    invariant @selections.size >= (old @selections).size
    invariant every at, replies in old @selections { @selections[at] == replies }
    invariant every from, to in extended {
      from < (old @selections).size
        and to < @selections.size
        and @selections[to] == (old @selections)[from] + [reply]
    }

    invariant every other: Address {
      if audience.has(other) and not _rest.has(other) {
        @people.get(other) is some(reader)
          and audience.get(other) == reader.server
          and extended.get((old @people).get(other)?.selection else 0) == reader.selection
      } else {
        @people.get(other) == (old @people).get(other)
      }
    }

    earlier: Size = @people.get(address)?.selection else 0
    if not extended.has(earlier) {
      extended[earlier] = @steps.size
      @steps.push(Step { earlier, reply })
      @selections = proof_only(@selections + [@selections[earlier] + [reply]])
    }

    @people[address] = Reader { server, selection: extended[earlier] }
  }
}

// Some replies, and the people who get just those.
pub data Bundle { replies: List<Int>, audience: Audience }

fn Readers.replies_in(self, selection: Size) -> List<Int> {
  require selection < @steps.size

  claim result == @selections[selection]

  var latest_first = List<Int>(), at = selection
  while @steps[at] is some(step) {
    invariant @selections[at] + latest_first.reversed() == @selections[selection]

    latest_first.push(step.reply)
    at = step.earlier
  }

  latest_first.reversed()
}

pub fn Readers.bundles(self) -> List<Bundle> {
  // A person's bundle has all of the replies that were sent to them, and no others.
  claim every bundle in result {
    every address, _ in bundle.audience { bundle.replies == @replies_for(address) }
  }

  // It's sent to them at their own server.
  claim every bundle in result {
    every address, server in bundle.audience { @is_on(address, server) }
  }

  // Everyone who was sent a reply is in exactly one bundle.
  claim every address: Address {
    if not @replies_for(address).is_empty() {
      result.count(bundle => bundle.audience.has(address)) == 1
    }
  }

  var bundles = List<Bundle>(), places = Map<Size, Size>()
  for address, reader in @people {
    invariant every selection, at in places {
      selection < @selections.size
        and at < bundles.size
        and bundles[at].replies == @selections[selection]
    }

    invariant every bundle in bundles {
      every other, server in bundle.audience {
        not _rest.has(other) and bundle.replies == @replies_for(other) and @is_on(other, server)
      }
    }

    invariant every other: Address {
      is_placed = @people.has(other) and not _rest.has(other)
      bundles.count(bundle => bundle.audience.has(other)) == if is_placed { 1 } else { 0 }
    }

    if not places.has(reader.selection) {
      places[reader.selection] = bundles.size
      bundles.push(Bundle { replies: @replies_in(reader.selection), audience: Map() })
    }

    bundles[places[reader.selection]].audience[address] = reader.server
  }

  bundles
}

test "people who were sent the same replies share a bundle" {
  var readers = Readers.new()
  readers.add(0, Map.of_pairs([("a@co", "east"), ("b@co", "west"), ("c@co", "east")]))
  readers.add(1, Map.of_pairs([("c@co", "east"), ("d@co", "west"), ("a@co", "east")]))
  expect readers.bundles().sorted_by(bundle => bundle.replies[..]) == [
    Bundle { replies: [0], audience: Map.of_pairs([("b@co", "west")]) },
    Bundle { replies: [0, 1], audience: Map.of_pairs([("a@co", "east"), ("c@co", "east")]) },
    Bundle { replies: [1], audience: Map.of_pairs([("d@co", "west")]) },
  ]
}

test "each person is in one bundle, with their own replies in order" (sent_to: List<List<u8>>) {
  audiences = sent_to.map(people => people.map(n => Address("p{n % 8}@co")))
  var readers = Readers.new(), expected = Map<Address, List<Int>>()
  for reply, people in audiences {
    readers.add(reply, Map.of(people, address => (copy address, Text("east"))))
    for address in Set.of(people) { expected.get_or_insert(address, []).push(reply) }
  }

  var found = Map<Address, List<Int>>()
  for bundle in readers.bundles() {
    expect not bundle.audience.is_empty()
    for address, _ in bundle.audience { expect found.put(address, bundle.replies) is none }
  }

  expect found == expected
}
