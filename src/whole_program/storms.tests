// These tests run the real main through a storm, and see what waits for the rest of it.
import bytes { Bytes }
import server/scenarios { Peers, becomes_true, main_host, set_peer, wait, write_file }
import ../spool
import ../test_helpers/faulty_company {
  Ailment, FaultyCompany, config, have_reached, most_open_at_once, people, reach, reply, send,
  teams, trouble,
}
import ../test_helpers/machine { output_of, post, restart, thread_of, with_worker }

with scenarios, Peers = FaultyCompany {}

const thread = thread_of("of-storm")

// Returns each waiting reply's id and sender.
fn waiting() -> List<(Text, Text)> {
  output_of("held").lines()[1..].map(line => {
    words = line.words().list()
    (copy words[0], copy words[2])
  })
}

test "a storm's named people and its moderator don't wait for each reply's lookup in turn" {
  set_time_limit(120s)
  with_worker(config(), () => {
    Peers.lists["all@co"] = people(0, 2000)
    Peers.lookup_time = 2s
    for n in 1..=300 {
      reply("r{n}", "of-storm", ["p{n - 1}@co", "all@co"], from: "p{n}")
    }

    // The simulated disk takes 25 s to sort them. test/slow_storm.py allows 20 s in all.
    wait(20s + 25s)
    reached = List.filled_by(300, n => reach("r{n + 1}"))
    expect reached.count(count => count == 2000) == 3 and reached.count(count => count == 1) == 297
    expect waiting().size == 297 and most_open_at_once() is some(..=128)

    (job, sender) = waiting()[0]
    _ = output_of("release {thread} {job}")
    expect becomes_true(5s, () => reach("r{sender.trim_prefix("p").trim_suffix("@co")}") == 2000)
  })
}

// What another job of the thread is waiting for.
type Need = list | named_person | hidden_person | sender | release
type Others = List<(Need, Ailment)> where 1 <= it.size <= 5

fn release_from(sender: Str) {
  (job, _) = waiting().first_where(((_, from)) => from == sender) else panic("it's held")
  _ = output_of("release {thread} {job}")
}

test "whatever the rest of its thread is waiting for, a broad reply or a release goes at once" (
  others: Others,
) {
  set_time_limit(120s)
  with_worker(config(`"max_deliveries": 0,`), () => {
    reply("mine", "of-storm", ["t1@co"], from: "p100")
    for n, (need, _) in others {
      if need is :release {
        reply("other{n}", "of-storm", ["t{10 + n}@co"], from: "p{n}")
      }
    }

    wait(2s)
    restart()
    send("earlier", ["t2@co"])  // So a reply to this team is known at once to be broad.
    wait(1s)
    for n, (need, ailment) in others {
      address = if need is :list | :release { "t{10 + n}@co" } else { "a{n}@co" }
      trouble([address], ailment.trouble())
      match need {
        :list | :named_person => reply("other{n}", "of-storm", ["t2@co", address], from: "p{n}")
        :hidden_person =>
          post("other{n}", "p{n}", "To: t2@co\nBcc: {address}\nReferences: <of-storm@co>")
        :sender => reply("other{n}", "of-storm", ["t2@co"], from: "a{n}")
        :release => release_from("p{n}@co")
      }
    }

    wait(1s)
    release_from("p100@co")
    reply("named", "of-storm", ["p50@co", "t3@co"], from: "p51")
    expect becomes_true(2s, () => {
      ["mine", "named", "held named"].map(id => reach(id)) == [100, 1, 1]
    })

    Peers.troubles.clear()
    for n, (need, _) in others {
      expect becomes_true(2m, () => {
        reach("held other{n}") == 1
          and reach("other{n}") == match need {
            :release => 100
            :named_person => 1
            :list | :hidden_person | :sender => 0
          }
      })
    }
  })
}

test "a reply that's waiting for its sender's lookup goes without it once it's not to be held" {
  with_worker(config(`"max_deliveries": 1,`), () => {
    for id in ["passed", "held"] { reply(id, "of-storm", ["t1@co"], from: "p100") }
    wait(1s)
    trouble(["a7@co"], :failing)
    reply("late", "of-storm", ["t1@co"], from: "a7")
    wait(5s)
    _ = output_of("reopen {thread}")
    expect reach("late") == 0 and becomes_true(10s, () => reach("late") == 100)
  })
}

test "a storm whose replies each name one person doesn't get its questions in ahead of other mail" {
  set_time_limit(120s)
  with_worker(config(), () => {
    send("earlier", ["t1@co"])
    wait(1s)
    trouble(people(1000, 400), :slow(10s))
    for n in 0..400 {
      reply("r{n}", "of-storm", ["p{1000 + n}@co", "t1@co"], from: "p100")
    }

    wait(8s)
    reply("small", "of-storm", people(0, 3))
    send("news", teams(2, 3))

    // Every place is taken, so they have to wait for one question to end.
    expect becomes_true(10s, () => reach("small") == 3 and reach("news") == 300)
  })
}

test "small mail doesn't wait for a held storm's letters, which still arrive" {
  set_time_limit(480s)
  with_worker(config(), () => {
    count: Size = each(300, 600)
    Peers.lists["all@co"] = people(0, 2000)
    set_peer("east", :slow(1s))

    // The simulated disk can't sort them any faster. In test/busy_server.py they arrive together.
    for n in 0..count {
      reply("r{n}", "of-storm", ["p0@co", "all@co"], from: "p{n + 1}")
      wait(100ms)
    }

    wait(6s)
    reply("small", "of-storm", ["p999@co"])
    send("note", ["p997@co"])
    expect becomes_true(5s, () => reach("small") == 1 and reach("note") == 1)

    wait(500ms * count)
    expect List.filled_by(count, n => Peers.readers["r{n}"].has("p0@co")).all(has_it => has_it)
    expect List.filled_by(count, n => reach("held r{n}")).sum() == count - 3
  })
}

// What a held reply has the worker send.
type Letters = explanation | named_copy | both | both_in_halves
type Storm = List<Letters> where 1 <= it.size <= 4

// Holds this many replies, which are from p100 on, in each of these threads by turns.
fn hold_storm(storm: Storm, count: Size, threads: Int) {
  for n in 0..count {
    letters = storm[n % storm.size]
    named = match letters {
      :explanation => people(0, 0)
      :named_copy | :both => people(0, 1)
      :both_in_halves => people(0, 4)
    }

    sender = if letters is :named_copy { "outsider" } else { "p{100 + n}" }
    reply("r{n}", "of-{n % threads}", named + ["t1@co"], from: sender)
    wait(100ms)
  }
}

fn has_storm_arrived(storm: Storm, count: Size) -> Bool {
  List
    .filled_by(
      count,
      n => (reach("r{n}"), reach("held r{n}")) == match storm[n % storm.size] {
        :explanation => (0, 1)
        :named_copy => (1, 0)
        :both => (1, 1)
        :both_in_halves => (3, 1)
      },
    )
    .all(has => has)
}

test "whatever letters storms have waiting, mail that isn't held takes just its own request" (
  storm: Storm,
  is_one_thread: Bool,
  is_restarted: Bool,
) {
  set_time_limit(120s)
  with_worker(config(`"max_deliveries": 0,`), () => {
    Peers.closed.add("p3@co")
    Peers.delivery_time = 10s
    hold_storm(storm, 12, if is_one_thread { 1 } else { 12 })
    if is_restarted { restart() }

    wait(1s)
    reply("small", "of-0", ["p999@co"])
    send("note", ["p997@co"])
    send("team", ["t2@co"])
    expect becomes_true(2s, () => ["small", "note", "team"].map(id => reach(id)) == [1, 1, 100])
    expect becomes_true(5m, () => has_storm_arrived(storm, 12))
  })
}

test "a storm's letters arrive behind any amount of other mail, with 12 requests open at most" {
  set_time_limit(120s)
  with_worker(config(`"max_deliveries": 0,`), () => {
    Peers.delivery_time = 10s
    for n in 0..100 {
      send("note{n}", ["p997@co"])
      send("team{n}", ["t2@co"])
    }

    wait(10s)
    hold_storm([:both], 8, 1)
    expect becomes_true(45s, () => has_storm_arrived([:both], 8))
    began = Peers.accepted_at
    expect began.all(one => began.count(other => other <= one < other + 10s) <= 12)
  })
}

// A batch as it was saved before a hold's letters had a lane of their own.
data EarlierBatch is Bytes { delivery: EarlierDelivery, letter: Int, recipients: List<Text> }
data EarlierDelivery { job: Text, number: Int, server: Text, is_small: Bool, halves: Text }

test "small mail doesn't wait for the named copies that an earlier version left, which arrive" {
  with_worker(config(), () => {
    main_host().kill()
    for n in 0..12 {
      job = spool.new_job_id(Clock.now())
      delivery = EarlierDelivery { job, number: 1, server: "east", is_small: true, halves: "" }
      batch = EarlierBatch { delivery, letter: 1, recipients: ["p0@co"] }
      write_file("mail/outbox/{job}/batches/1", bytes.encode(batch))
      for file in ["outbox/{job}/letter-1", "held/{thread}/{job}"] {
        write_file("mail/{file}", "\r\n[r{n}]\r\n")
      }
    }

    Peers.delivery_time = 10s
    main_host().start()
    wait(1s)
    send("note", ["p997@co"])
    expect becomes_true(2s, () => reach("note") == 1)
    expect becomes_true(1m, () => have_reached("r", 12, 1))
  })
}
