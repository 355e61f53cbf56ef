import ./addresses
import ./expansion { Members }

type Index = Int where 0 <= it < 6
type DrawnEntry = person(Index) | list(List<Index>) | unknown

fn address(kind: Str, index: Int) -> Address {
  addresses.parse("{kind}{index}@co") else panic("that's an address")
}

fn person(index: Index) -> Person { Person { address: address("p", index), server: "east" } }

fn Search.hear(edit self, asked: Address, drawn: DrawnEntry) {
  entry: Entry = match drawn {
    :person(index) => :person(person(index))
    :list(indexes) => :list(Members { people: indexes.map(index => person(index)), lists: [] })
    :unknown => :unknown
  }

  @add([asked])
  @learn(Answer { address: asked, entry: Frozen.of(entry) })
}

test "only different people count toward a search's reach" (
  entries: List<DrawnEntry>,
  limit: Index,
) {
  var search = Search.new(), people = Set<Index>()
  for at, drawn in entries {
    if drawn is :person(index) { people.add(index) }
    if drawn is :list(indexes) { people.extend(indexes) }
    search.hear(address("named", at), drawn)
    expect search.reaches_more_than(limit) == (people.size > limit)
  }
}

test "an alias has an owner, but a list of one doesn't, and other answers don't count" {
  var search = Search.new()
  search.hear("p1@co", :person(1))
  search.hear("alias@co", :person(1))
  search.hear("solo@co", :list([2]))
  search.hear("typo@co", :unknown)
  search.hear("hidden@co", :person(3))
  written: List<Address> = each(["alias@co"], ["p1@co", "solo@co", "alias@co", "typo@co", "p1@co"])
  expect search.owners_of(written) == Map.of_pairs([(Address("p1@co"), "east")])
  expect search.owners_of([]).is_empty()
}
