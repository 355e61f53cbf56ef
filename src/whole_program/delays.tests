// These tests run the real main while parts of the directory are unwell, and see whose mail waits.
import server/scenarios { Peers, becomes_true, set_peer, wait }
import ../test_helpers/faulty_company {
  Ailment, FaultyCompany, arrives_at_once, config, have_reached, most_open_at_once, people, reach,
  release_all, reply, send, teams, trouble,
}
import ../test_helpers/machine { post, restart, with_worker }

with scenarios, Peers = FaultyCompany {}

fn times_asked(address: Str) -> Int { Peers.lookups.count(lookup => lookup.address == address) }

test "a message to a known team doesn't wait for four that need a slow one" {
  with_worker(config(), () => {
    trouble(["t0@co"], :slow(each(20s, 90s)))
    send("earlier", ["t39@co"])
    for n in 0..4 { send("news{n}", ["all@co"]) }
    wait(2s)
    send("team", ["t39@co"])
    expect arrives_at_once("team", 100) and reach("news0") == 0

    Peers.troubles.clear()
    expect becomes_true(70s, () => have_reached("news", 4, 4000))
    expect times_asked("t39@co") == 1
  })
}

test "a note to one person doesn't wait for messages to slow teams" {
  with_worker(config(), () => {
    count: Size = each(8, 16)
    trouble(teams(0, 40), :slow(20s))
    for n, team in teams(0, count) { send("news{n}", [team]) }
    wait(1s)
    send("note", ["p2@co"])
    expect arrives_at_once("note", 1) and reach("news0") == 0
    expect becomes_true(22s, () => have_reached("news", count, 100))
  })
}

test "quick mail doesn't wait for 200 messages that need 50 slow lists" {
  set_time_limit(120s)
  with_worker(config(), () => {
    slow = teams(0, 50)
    trouble(slow, :slow(20s))
    for n in 0..200 { send("news{n}", [slow[n % 50]]) }
    wait(5s)  // The simulated disk takes 16 ms to move each one out of the inbox.
    send("note", ["p2@co"])
    send("team", ["t50@co"])
    expect becomes_true(2s, () => reach("note") == 1 and reach("team") == 100)

    expect becomes_true(25s, () => have_reached("news", 200, 100))
    expect slow.all(team => times_asked(team) == 1)
  })
}

test "quick mail doesn't wait for the rush when a slow address answers at last" {
  set_time_limit(120s)
  with_worker(config(), () => {
    (to, count) = each((teams(0, 1), 100), (people(0, 1), 1), (teams(0, 2).reversed(), 200))
    send("earlier", ["t1@co"])
    trouble(["t0@co", "p0@co"], :slow(20s))
    set_peer("east", :slow(100ms))
    for n in 0..200 { send("news{n}", to) }
    expect becomes_true(25s, () => reach("news0") == count)

    send("note", ["p2@co"])
    send("team", ["t50@co"])
    expect becomes_true(2s, () => reach("note") == 1 and reach("team") == 100)
    expect becomes_true(30s, () => have_reached("news", 200, count))
  })
}

test "a note doesn't wait for broad mail that's keeping its server busy" {
  with_worker(config(), () => {
    set_peer("east", :slow(10s))
    for n, team in teams(0, 12) { send("news{n}", [team]) }
    wait(1s)
    set_peer("east", :ok)
    send("note", ["p2@co"])
    expect arrives_at_once("note", 1) and reach("news11") == 0
  })
}

test "a reply to 25 people and a mistyped address doesn't wait for its thread's storm" {
  with_worker(config(), () => {
    trouble(["t0@co"], :slow(20s))
    for n in 0..5 { reply("storm{n}", "oops", ["all@co"]) }
    wait(2s)
    reply("small", "oops", people(0, 25) + ["typo@co"])
    expect arrives_at_once("small", 25)

    // Two replies take the thread past its limit, and the rest are held.
    wait(20s)
    expect [0, 1, 2, 3, 4].map(n => reach("storm{n}")) == [4000, 4000, 0, 0, 0]
  })
}

test "a thread's first message doesn't wait for replies that overtook it" {
  with_worker(config(), () => {
    trouble(["t0@co"], :slow(20s))
    reply("early", "first", ["all@co"])
    wait(1s)
    send("first", ["t39@co"])
    expect arrives_at_once("first", 100)
  })
}

test "at most 128 questions are open, and beyond that only mail with a new question waits" {
  set_time_limit(120s)
  with_worker(config(), () => {
    send("earlier", ["t1@co"])
    trouble(people(0, 200), :slow(20s))
    for n in 0..25 { send("news{n}", people(n * 8, 8)) }
    wait(2s)
    send("known", ["t1@co"])
    expect arrives_at_once("known", 100) and Peers.lookups.size == 1 + 128

    expect becomes_true(45s, () => have_reached("news", 25, 8))
    expect most_open_at_once() == 128 and Peers.lookups.size == 1 + 200
  })
}

test "a storm that names many people doesn't get its questions in ahead of a small reply's" {
  set_time_limit(120s)
  with_worker(config(), () => {
    trouble(people(100, 3000), :slow(1s))
    for n in 0..100 { reply("storm{n}", "oops", people(100 + n * 30, 30)) }
    wait(5s)
    reply("small", "oops", people(0, 3))
    expect arrives_at_once("small", 3)
  })
}

test "a storm's replies share their questions until they're known to be broad" {
  with_worker(config(), () => {
    trouble(["all@co"] + teams(0, 40), :slow(5s))
    for n in 0..20 {
      reply("storm{n}", "oops", people(n * 10, 10).reversed() + ["all@co"])
    }

    wait(20s)
    expect Peers.lookups.count(lookup => lookup.address.starts_with("p")) <= 20
  })
}

test "a message reaches each person once, even if its lists take longer than the cache keeps them" {
  with_worker(config(), () => {
    for n in 0..8 {
      Peers.lists["level{n}@co"] = people(n, 2) + ["level{(n + 1) % 8}@co"]
      trouble(["level{n}@co"], :slow(50s))
    }

    send("news", ["level0@co"])
    wait(7m)
    expect reach("news") == 9 and Peers.lookups.size == 8
  })
}

test "a message that has waited out a failure goes to who was on its other lists when they answered" {
  with_worker(config(), () => {
    Peers.lists["club@co"] = ["p1@co", "p2@co"]
    trouble(["p3@co"], each(:failing, :silent))
    send("news", ["club@co", "p3@co"])
    wait(1m)
    Peers.lists["club@co"] = ["p2@co"]
    wait(9m)

    // A new message doesn't wait for the old one's next try.
    Peers.troubles.clear()
    wait(1m)
    send("note", ["p3@co"])
    expect arrives_at_once("note", 1)
    expect becomes_true(5m, () => Peers.readers.get("news") == Set.of(people(1, 3)))
  })
}

// With this, a thread has run away after its first reply.
const hair_trigger = `"max_deliveries": 1,`

// Leaves each of these threads held, with one reply to its list waiting, which has the thread's id.
fn hold(threads: [(Text, Text)]) {
  for (thread, _) in threads { reply("before-{thread}", "of-{thread}", ["p2@co"]) }
  wait(1s)
  for (thread, list) in threads { reply(thread, "of-{thread}", [list]) }
  expect becomes_true(5s, () => threads.all(((thread, _)) => reach("held {thread}") == 1))
}

test "a broad reply waits for its sender's lookup only if it's held" {
  with_worker(config(hair_trigger), () => {
    trouble(["a7@co"], each(:slow(20s), :failing, :silent))
    reply("passed", "oops", ["t1@co"], from: "a7")
    expect arrives_at_once("passed", 100)

    reply("second", "oops", ["t1@co"], from: "a7")
    wait(5s)
    Peers.troubles.clear()
    expect becomes_true(2m, () => reach("held second") == 1)
    reply("third", "oops", ["t1@co"], from: "p7")
    wait(2s)
    expect ["second", "third", "held third"].all(id => reach(id) == 0)
  })
}

// The ways in which a job can come to need an address.
type Need = list | nested_list | hidden_person | reply | sender | release
type Needs = List<Need> where 1 <= it.size <= 4
type Ailments = List<Ailment> where 1 <= it.size <= 3

fn Need.address(self, n: Int) -> Text {
  if self is :hidden_person | :sender { "a{9000 + n}@co" } else { "t{100 + n}@co" }
}

test "whatever 50 other jobs are waiting for, quick mail arrives at once, and theirs later" (
  needs: Needs,
  ailments: Ailments,
) {
  set_time_limit(120s)
  with_worker(config(hair_trigger), () => {
    jobs = List.filled_by(50, n => needs[n % needs.size])
    var threads: List<(Text, Text)> = [("mine", "t1@co")]
    for n, need in jobs {
      if need is :sender { threads.push(("job{n}", "t2@co")) }
      if need is :release { threads.push(("job{n}", need.address(n))) }
    }

    hold(threads)
    restart()
    for n, need in jobs {
      address = need.address(n)
      Peers.lists["outer{n}@co"] = [address, "t{100 + n}@co"]
      trouble([address], ailments[n % ailments.size].trouble())

      match need {
        :list => send("job{n}", [address])
        :nested_list => send("job{n}", ["outer{n}@co"])
        :hidden_person => post("job{n}", "p1", "To: t2@co\nBcc: {address}")
        :reply => reply("job{n}", "open{n}", [address, "t2@co"])
        :sender => reply("late{n}", "of-job{n}", ["t2@co"], from: address.trim_suffix("@co"))
        :release => release_all("of-job{n}")
      }
    }

    wait(3s)
    release_all("of-mine")
    send("note", ["p2@co"])
    send("team", ["t3@co"])
    reply("answer", "elsewhere", ["t4@co"])
    reply("extra", "of-mine", ["t5@co"], from: "a7")
    expect becomes_true(2s, () => {
      ["mine", "note", "team", "answer", "held extra"].map(id => reach(id)) == [100, 1, 100, 100, 1]
    })

    Peers.troubles.clear()
    for n, need in jobs {
      expect becomes_true(2m, () => match need {
        :list | :nested_list | :release => reach("job{n}") == 100
        :hidden_person => reach("job{n}") == 101
        :reply => reach("job{n}") == 200
        :sender => reach("held late{n}") == 1 and reach("late{n}") == 0
      })
    }
  })
}

// The ways to add an address to a message without adding a person.
type Extra = mistyped | alias | list_of_them | empty_list | nested_lists | repeated_members

test "a reply to few people doesn't wait for its thread's storm, however it's addressed" (
  extras: List<Extra>,
  is_held: Bool,
) {
  with_worker(config(hair_trigger), () => {
    if is_held { hold([("storm", "t1@co")]) }
    trouble(["t0@co"], :slow(20s))
    for n in 0..3 { reply("storm{n}", "of-storm", ["all@co"]) }
    wait(1s)

    var to = people(0, 25)
    for n, extra in extras {
      list = "list{n}@co"
      match extra {
        :mistyped | :alias => {}
        :list_of_them => Peers.lists[list] = people(0, 25)
        :empty_list => Peers.lists[list] = []
        :nested_lists => Peers.lists[list] = List.filled_by(30, at => "list{at}@co")
        :repeated_members => Peers.lists[list] = people(0, 25) + people(0, 25)
      }

      to.push(if extra is :alias { "a{n % 25}@co" } else { copy list })
    }

    reply("small", "of-storm", to)
    expect arrives_at_once("small", 25)
  })
}
