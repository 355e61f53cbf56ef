// These tests run the real main on releases of several replies. Every broad reply is held.
import server/scenarios { Peers, becomes_true, main_host, run_command, wait }
import ./corporation { Corporation, people }
import ./delays { reach, reply, trouble, with_worker }
import ./ledger

with scenarios, Peers = Corporation {}

fn with_holds(scene: fn()) {
  with_worker(`"max_deliveries": 0, "small_audience": 3,`, () => {
    Peers.lists["all@co"] = people(0, 100)
    scene()
  })
}

// The worker forgets what it has looked up.
fn restart() {
  main_host().kill()
  main_host().start()
}

fn release_all(options: Str = "") {
  thread = ledger.fingerprint("of-storm@co")
  expect run_command("--spool mail release {thread} --all {options}").exit_code == 0
}

fn reaches(count: Size) -> List<Int> { List.filled_by(count, n => reach("r{n}")) }

test "one reply's failing list keeps only that reply of its release" {
  with_holds(() => {
    odd_one = each(4, 0)
    Peers.lists["bad@co"] = people(0, 5)
    for n in 0..5 {
      reply("r{n}", "of-storm", if n == odd_one { ["all@co", "bad@co"] } else { ["all@co"] })
    }

    wait(2s)
    restart()
    trouble(["bad@co"], :broken)
    release_all()
    expected = List.filled_by(5, n => if n == odd_one { 0 } else { 100 })
    expect becomes_true(5s, () => reaches(5) == expected)

    restart()
    wait(10s)
    expect reaches(5) == expected
    Peers.troubles.clear()
    wait(1m)
    expect reaches(5) == [100, 100, 100, 100, 100]
  })
}
