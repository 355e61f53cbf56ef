// These tests run the real main against a directory that fails now and then, or rations lookups.
import server/scenarios { Peers, becomes_true, wait }
import ../test_helpers/faulty_company {
  FaultyCompany, Ration, config, have_reached, people, reach, release_all, reply, send, trouble,
}
import ../test_helpers/machine { restart, with_worker }

with scenarios, Peers = FaultyCompany {}

// Makes all@co a list of this many teams of ten.
fn set_teams(count: Size) {
  Peers.lists["all@co"] = List.filled_by(count, n => "ten{n}@co")
  for n in 0..count { Peers.lists["ten{n}@co"] = people(n * 10, 10) }
}

test "a message to a large list arrives, though some lookups fail at random" {
  set_time_limit(120s)
  with_worker(config(), () => {
    (teams, error_rate) = each((1000, 0.01), (200, 0.05))
    set_teams(teams)
    Peers.lookup_time = 50ms
    Peers.error_rate = error_rate
    send("news", ["all@co"])
    expect becomes_true(2m, () => reach("news") == teams * 10)
  })
}

test "a message to a large list arrives, though the directory answers five lookups a second" {
  set_time_limit(120s)
  with_worker(config(), () => {
    set_teams(1000)
    Peers.ration = Ration { lookups: 5, time: 1s }
    send("news", ["all@co"])
    expect becomes_true(10m, () => reach("news") == 10_000)
  })
}

// Holds replies to all@co that each name a different person. The worker then forgets its lookups.
fn hold_replies(count: Size) {
  for n in 0..count { reply("r{n}", "of-storm", ["p{n}@co", "all@co"]) }
  expect becomes_true(2m, () => have_reached("r", count, 1))
  restart()
}

test "a large release arrives, though some lookups fail at random" {
  set_time_limit(480s)
  with_worker(config(`"max_deliveries": 0,`), () => {
    Peers.lists["all@co"] = people(0, 2000)
    hold_replies(300)
    Peers.lookup_time = 1ms  // If all ended together, a job would miss most of the failures.
    Peers.error_rate = 0.05
    release_all("of-storm")
    expect becomes_true(2m, () => have_reached("r", 300, 2000))
  })
}

// The ways in which mail can need one address for each of its people.
type Shape = nested_lists | chain_of_lists | many_names | many_messages | many_replies | combined

// Sends mail of this shape that needs these lists. Returns each message's id, with its reach.
fn send_shape(shape: Shape, lists: [Text]) -> List<(Text, Int)> {
  match shape {
    :nested_lists => {
      Peers.lists["all@co"] = lists
      send("m0", ["all@co"])
    }
    :chain_of_lists => {
      for n in 1..lists.size { Peers.lists[lists[n - 1]].push(lists[n]) }
      send("m0", lists[..1])
    }
    :many_names => send("m0", lists)
    :many_messages => for n, list in lists { send("m{n}", [list]) }
    :many_replies => release_all("of-storm")
    :combined => release_all("of-storm", "--combine")
  }

  if shape is :nested_lists | :chain_of_lists | :many_names { return [("m0", lists.size * 2)] }
  List.filled_by(lists.size, n => ("m{n}", 2))
}

// Runs a scene with this many lists of two, and with a held reply to each if the shape needs those.
fn with_lists(shape: Shape, count: Size, scene: fn([Text])) {
  with_worker(config(`"max_deliveries": 0, "small_audience": 1,`), () => {
    lists = List.filled_by(count, n => "two{n}@co")
    for n, list in lists { Peers.lists[list] = people(n * 2, 2) }
    if shape is :many_replies | :combined {
      for n, list in lists { reply("m{n}", "of-storm", [list]) }
      wait(2s + 200ms * count)
      restart()
      Peers.lookups.clear()
    }

    Peers.lookup_time = 1ms
    scene(lists)
  })
}

fn have_arrived(mail: [(Text, Int)]) -> Bool { mail.all(((id, count)) => reach(id) == count) }

type Mishaps = List<u8> where 1 <= it.size <= 5

test "however failures are scattered, and whatever needs the answers, each costs seconds" (
  shape: Shape,
  mishaps: Mishaps,
) {
  set_time_limit(120s)
  with_lists(shape, 20, lists => {
    for n, list in lists { Peers.mishaps[list] = mishaps[n % mishaps.size] % 4 }
    failures = Peers.mishaps.values().sum()
    mail = send_shape(shape, lists)
    expect becomes_true(5s + 3s * failures, () => have_arrived(mail))

    // No answer was lost, and had to be asked for again.
    expect Peers.lookups.count(lookup => lookup.address.starts_with("two")) == 20 + failures
  })
}

test "however lookups are rationed, mail arrives within a few times what the ration needs" {
  set_time_limit(120s)
  shape = each(Shape.all)
  ration = each(Ration { lookups: 5, time: 1s }, Ration { lookups: 1, time: 200ms })
  with_lists(shape, 100, lists => {
    Peers.ration = ration
    mail = send_shape(shape, lists)
    expect becomes_true(2m, () => have_arrived(mail))
  })
}

test "whatever needs an address that keeps failing, it's asked less and less often, but is asked" {
  set_time_limit(120s)
  shape = each(Shape.nested_lists, :many_messages, :many_replies)
  with_lists(shape, 40, lists => {
    // Every list leads to the broken address, and they go on being answered for minutes.
    for list in lists { Peers.lists[list].push("bad@co") }
    Peers.lists["bad@co"] = []
    trouble(["bad@co"], :broken)
    for n, list in lists { trouble([list], :slow(1s * n)) }
    mail = send_shape(shape, lists)
    for _ in 0..2 { wait(10m) }

    asked = Peers.lookups.filter(lookup => lookup.address == "bad@co").map(lookup => lookup.at)
    gaps = List.filled_by(asked.size - 1, n => (asked[n + 1] - asked[n]).seconds())
    expect 16 <= gaps.size <= 18 and gaps.is_sorted() and gaps.last() == 300
    expect mail.all(((id, _)) => reach(id) == 0)

    Peers.troubles.clear()
    expect becomes_true(305s, () => have_arrived(mail))
  })
}
