// These tests run the real main against a directory that fails now and then, or rations lookups.
import server/scenarios { Peers, becomes_true, main_host, wait }
import ./corporation { Corporation, Ration, people }
import ./delays { have_reached, reach, release, reply, send, with_worker }

with scenarios, Peers = Corporation {}

// Makes all@co a list of this many teams of ten.
fn set_teams(count: Size) {
  Peers.lists["all@co"] = List.filled_by(count, n => "ten{n}@co")
  for n in 0..count { Peers.lists["ten{n}@co"] = people(n * 10, 10) }
}

test "a message to a large list arrives, though some lookups fail at random" {
  set_time_limit(120s)
  with_worker(() => {
    (teams, error_rate) = each((1000, 0.01), (200, 0.05))
    set_teams(teams)
    Peers.lookup_time = 50ms
    Peers.error_rate = error_rate
    send("news", ["all@co"])
    expect becomes_true(2m, () => reach("news") == teams * 10)
  })
}

test "a message to a large list arrives, though the directory answers five lookups a second" {
  set_time_limit(120s)
  with_worker(() => {
    set_teams(1000)
    Peers.ration = Ration { lookups: 5, time: 1s }
    send("news", ["all@co"])
    expect becomes_true(10m, () => reach("news") == 10_000)
  })
}

// Holds replies to all@co that each name a different person. The worker then forgets its lookups.
fn hold_replies(count: Size) {
  for n in 0..count { reply("r{n}", "of-storm", ["p{n}@co", "all@co"]) }
  expect becomes_true(2m, () => have_reached("r", count, 1))
  main_host().kill()
  main_host().start()
}

test "a large release arrives, though some lookups fail at random" {
  set_time_limit(120s)
  with_worker(`"max_deliveries": 0,`, () => {
    Peers.lists["all@co"] = people(0, 2000)
    hold_replies(300)
    Peers.lookup_time = 1ms  // If all ended together, a job would miss most of the failures.
    Peers.error_rate = 0.05
    release("storm")
    expect becomes_true(2m, () => have_reached("r", 300, 2000))
  })
}
