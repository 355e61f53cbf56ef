import sim
import ./addresses

type Index = Int where 0 <= it < 6
data DrawnList { people: List<Index>, lists: List<Index> }

fn address(kind: Str, index: Int) -> Address {
  addresses.parse("{kind}{index}@co") else panic("that's an address")
}

// Returns the lists that can be reached, by going over all of them until nothing changes.
fn reachable(lists: [DrawnList], named: [Index]) -> Set<Int> {
  var found = Set<Int>.of(named.map(index => Int(index)))
  for _ in 0..6 {
    for at, list in lists {
      if found.has(at) {
        for nested in list.lists { found.add(nested) }
      }
    }
  }

  found
}

test "everyone who can be reached is found, in any order of lookups" (
  lists: List<DrawnList>,
  named: List<Index>,
) {
  var directory = Map<Address, Entry>()
  for at, list in lists {
    directory[address("list", at)] = :list(Members {
      people: list.people.map(index => Person { address: address("p", index), server: "east" }),
      lists: list.lists.map(index => address("list", index)),
    })
  }

  var expansion = Expansion.new(named.map(index => address("list", index))), lookups = 0
  while not expansion.pending.is_empty() {
    next = copy expansion.pending.keys()[Sim.below(expansion.pending.size)]
    expansion.visit(next, directory.get(next) else Entry.unknown)
    lookups += 1
  }

  reached = reachable(lists, named).keys()
  people = reached.filter(at => at < lists.size).flat_map(at => lists[at].people)
  expect Set.of(expansion.audience.keys()) == Set.of(people.map(index => address("p", index)))
  expect expansion.unknown.size == reached.count(at => at >= lists.size)
  expect lookups == reached.size
}

test "an alias and a list that lead to one person count once" {
  ann = Person { address: "ann@co", server: "east" }
  var expansion = Expansion.new(["boss@co", "all@co"])
  expansion.visit("boss@co", :person(ann))
  expansion.visit("all@co", :list(Members { people: [ann], lists: ["all@co"] }))
  expect expansion.audience.keys() == ["ann@co"] and expansion.pending.is_empty()
}
