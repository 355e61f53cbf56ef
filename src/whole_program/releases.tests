// These tests run the real main on releases of several replies. Every broad reply is held.
import bytes { Bytes }
import json
import server/scenarios { Peers, becomes_true, main_host, read_file, wait, write_file }
import ../outbox { Shipment }
import ../test_helpers/faulty_company {
  FaultyCompany, Trouble, config, people, reach, reaches, release_all, reply, send, trouble,
  with_holds,
}
import ../test_helpers/machine { names_in, restart, thread_of }

with scenarios, Peers = FaultyCompany {}

test "one reply's failing list keeps only that reply of its release" {
  with_holds(() => {
    odd_one = each(4, 0)
    Peers.lists["bad@co"] = people(0, 5)
    for n in 0..5 {
      reply("r{n}", "of-storm", if n == odd_one { ["all@co", "bad@co"] } else { ["all@co"] })
    }

    wait(2s)
    restart()
    trouble(["bad@co"], :broken)
    release_all("of-storm")
    expected = List.filled_by(5, n => if n == odd_one { 0 } else { 100 })
    expect becomes_true(5s, () => reaches(5) == expected)

    restart()
    wait(10s)
    expect reaches(5) == expected
    Peers.troubles.clear()
    wait(1m)
    expect reaches(5) == [100, 100, 100, 100, 100]
  })
}

// How the directory treats the lists that only one reply is to. A crowd is ten slow ones.
type Lists = sound | slow | failing | broken | silent | crowd
type Replies = List<Lists> where 1 <= it.size <= 6

table Lists.trouble(self) -> Trouble {
  :sound          => :slow(0s)
  :slow or :crowd => :slow(20s)
  :failing        => :failing
  :broken         => :broken
  :silent         => :silent
}

// Holds these replies, and then gives their lists trouble. Each reaches 100 people.
fn hold_with_own_lists(replies: Replies) {
  var troubles = Map<Text, Trouble>()
  for n, lists in replies {
    own = List.filled_by(if lists is :crowd { 10 } else { 1 }, at => "own{n}.{at}@co")
    for list in own {
      Peers.lists[list] = people(n, 1)
      troubles[list] = lists.trouble()
    }

    reply("r{n}", "of-storm", own + ["all@co"])
  }

  wait(2s)
  restart()
  Peers.troubles = troubles
}

test "whatever the other replies' lists do, each released reply waits only for its own" (
  replies: Replies,
  is_restarted: Bool,
) {
  set_time_limit(120s)
  with_holds(() => {
    hold_with_own_lists(replies)
    release_all("of-storm")
    expected = replies.map(lists => if lists is :sound { 100 } else { 0 })
    expect becomes_true(2s, () => reaches(replies.size) == expected)

    if is_restarted { restart() }
    Peers.troubles.clear()
    wait(90s)
    expect reaches(replies.size).all(count => count == 100)
  })
}

test "whatever fails, the replies whose lists answer go out once, and the other goes once it can" {
  set_time_limit(120s)
  with_holds(() => {
    hold_with_own_lists([:sound, :broken, :sound])
    release_all("of-storm")
    simulate(() => wait(1s))
    main_host().power_loss()
    main_host().start()
    expect becomes_true(6m, () => reaches(3) == [100, 0, 100])
    Peers.troubles.clear()
    restart()
    wait(10s)
    expect reaches(3) == [100, 100, 100]
  })
}

test "a released reply that's waiting for its list outlasts a sweep" {
  with_holds(() => {
    hold_with_own_lists([:sound, :broken])
    release_all("of-storm")
    wait(2s)
    main_host().move_clock(24h * 8)
    wait(11m, jumps: 10)
    expect reaches(2) == [100, 0]
    Peers.troubles.clear()
    expect becomes_true(6m, () => reaches(2) == [100, 100])
  })
}

test "a large release takes no more of a server's turns than one message does" {
  with_holds(() => {
    for n in 0..20 { reply("r{n}", "of-storm", ["all@co"]) }
    wait(3s)
    if each(true, false) { restart() }
    Peers.delivery_time = 10s
    release_all("of-storm")
    wait(3s)
    send("news", ["t1@co"])
    expect becomes_true(2s, () => reach("news") == 100) and reaches(20).sum() == 100
  })
}

// A release as it was saved before one could be divided.
data EarlierRelease is Bytes { thread: Text, is_combined: Bool }

test "a release that an earlier version left waiting for one reply's list sends the others" {
  with_holds(() => {
    hold_with_own_lists([:broken, :sound])
    main_host().kill()
    release_all("of-storm")
    [job] = names_in("releases") else panic("there's one release")
    earlier = EarlierRelease { thread: thread_of("of-storm"), is_combined: false }
    write_file("mail/releases/{job}", bytes.encode(earlier))
    main_host().start()
    expect becomes_true(2s, () => reaches(2) == [0, 100])
  })
}

fn spool_bytes() -> Int {
  main_host().edit_disk((edit disk) => disk.files.map((_, contents) => contents.size).sum())
}

// Which part of a reply is large.
type Bulk = body | subject | reference

// Why some people get other replies than the rest do.
type Difference = named | hidden | own_list
type Combinable = List<(Bulk, Difference)> where 1 <= it.size <= 4

const large = "x".repeat(2000)

// Holds a reply of about 2 KB to 100 people, which one person does or doesn't get on their own.
fn hold_large(n: Int, bulk: Bulk, difference: Difference) {
  Peers.lists["own{n}@co"] = people(200 + n, 1)
  fields = match difference {
    :named => "To: p{n}@co\nCc: all@co"
    :hidden => "To: all@co\nBcc: p{200 + n}@co"
    :own_list => "To: all@co, own{n}@co"
  }

  write_file(
    "mail/inbox/r{n}",
    """
      From: p1@co
      {fields}
      Message-ID: <r{n}@co>
      Subject: {if bulk is :subject { large } else { "Mug" }}
      References: {if bulk is :reference { "<{large}{n}@co>" } else { "" }} <of-storm@co>

      [r{n}]{if bulk is :body { large } else { "" }}
      """,
  )
}

test "however people's replies differ, a release saves each reply a few times, and not for each" (
  replies: Combinable,
) {
  set_time_limit(120s)
  with_holds(() => {
    reply("small", "of-storm", ["p1@co"])  // So the thread is known, whatever else a reply names.
    wait(1s)
    for n in 0..20 {
      (bulk, difference) = replies[n % replies.size]
      hold_large(n, bulk, difference)
    }

    wait(4s)
    before = spool_bytes()
    Peers.jammed = Set.of(people(0, 300))
    release_all("of-storm", "--combine")
    wait(2s)
    expect spool_bytes() - before <= 4 * 20 * 2200 + 200 * 120

    // The server checks that each batch comes again with the same message.
    write_file("config.json", config().replace("postmaster", "another"))
    restart()
    Peers.jammed.clear()
    wait(5s)
    for n in 0..20 {
      expect reach("r{n}") == if replies[n % replies.size].1 is :named { 100 } else { 101 }
    }
  })
}

test "a combined message goes whole to each half of a refused batch, and to refused/" {
  with_holds(() => {
    for n in 0..3 { hold_large(n, :body, :named) }
    wait(2s)
    Peers.closed.add("p50@co")
    release_all("of-storm", "--combine")
    wait(5s)
    expect reaches(3) == [99, 99, 99]

    [batch] = names_in("refused") else panic("one batch was refused")
    kept = json.try_decode<Shipment>(read_file("mail/refused/{batch}") else "")
      else panic("a refused copy is malformed")
    expect kept.recipients == ["p50@co"]
    expect [0, 1, 2].all(n => kept.message.contains("[r{n}]{large}"))
  })
}
