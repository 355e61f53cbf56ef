// These tests run the real main through a storm, and see what waits for the rest of it.
import server/scenarios { Peers, becomes_true, run_command, wait }
import ./corporation { Corporation, people }
import ./delays { most_open_at_once, reach, reply, send, with_worker }
import ./ledger

with scenarios, Peers = Corporation {}

fn brake(arguments: Str) -> Text {
  done = run_command("--spool mail {arguments}")
  expect done.exit_code == 0
  done.stdout
}

fn storm() -> Text { ledger.fingerprint("of-storm@co") }

// Returns each waiting reply's id and sender.
fn waiting() -> List<(Text, Text)> {
  brake("held").lines()[1..].map(line => {
    words = line.words().list()
    (copy words[0], copy words[2])
  })
}

test "a storm's named people and its moderator don't wait for each reply's lookup in turn" {
  set_time_limit(120s)
  with_worker(() => {
    Peers.lists["all@co"] = people(0, 2000)
    Peers.lookup_time = 2s
    for n in 1..=300 {
      reply("r{n}", "of-storm", ["p{n - 1}@co", "all@co"], from: "p{n}")
    }

    wait(20s)
    reached = List.filled_by(300, n => reach("r{n + 1}"))
    expect reached.count(count => count == 2000) == 3 and reached.count(count => count == 1) == 297
    expect waiting().size == 297 and most_open_at_once() is some(..=128)

    (job, sender) = waiting()[0]
    _ = brake("release {storm()} {job}")
    expect becomes_true(5s, () => reach("r{sender.trim_prefix("p").trim_suffix("@co")}") == 2000)
  })
}
