import ./addresses
import ./expansion { Members, Person }

type Index = Int where 0 <= it < 6
type DrawnEntry = person(Index) | list(List<Index>) | unknown

fn address(kind: Str, index: Int) -> Address {
  addresses.parse("{kind}{index}@co") else panic("that's an address")
}

fn person(index: Index) -> Person { Person { address: address("p", index), server: "east" } }

test "only different people count toward a search's reach" (
  entries: List<DrawnEntry>,
  limit: Index,
) {
  var search = Search.new(), people = Set<Index>()
  for at, drawn in entries {
    entry: Entry = match drawn {
      :person(index) => :person(person(index))
      :list(indexes) => :list(Members { people: indexes.map(index => person(index)), lists: [] })
      :unknown => :unknown
    }

    if drawn is :person(index) { people.add(index) }
    if drawn is :list(indexes) { people.extend(indexes) }
    search.add([address("named", at)])
    search.learn(Answer { address: address("named", at), entry: Frozen.of(entry) })
    expect search.reaches_more_than(limit) == (people.size > limit)
  }
}
