// These tests run the real main while parts of the directory are unwell, and see whose mail waits.
import server/scenarios { Peers, becomes_true, main_host, wait }
import ./company { post }
import ./corporation { Corporation, Trouble, people, teams }
import ./main

with scenarios, Peers = Corporation {}

fn with_worker(scene: fn()) {
  scenarios.run(
    main.main,
    autostart: false,
    files: [("config.json", corporation.config_text())],
    () => {
      main_host().start_service("--spool mail run config.json")
      wait(1s)
      scene()
    },
  )
}

fn send(id: Str, to: [Text]) { post(id, "p1", "To: {to.join(", ")}") }
fn reach(id: Str) -> Int { Peers.readers.get(id)?.size else 0 }
fn arrives_at_once(id: Str, count: Int) -> Bool { becomes_true(2s, () => reach(id) == count) }
fn times_asked(address: Str) -> Int { Peers.lookups.count(lookup => lookup.address == address) }

// Whether the messages from `{prefix}0` on have each reached this many people.
fn have_reached(prefix: Str, messages: Size, count: Int) -> Bool {
  List.filled_by(messages, n => reach("{prefix}{n}")).all(each => each == count)
}

fn trouble(addresses: [Text], kind: Trouble) {
  for address in addresses { Peers.troubles[address] = kind }
}

test "a message to a known team doesn't wait for four that need a slow one" {
  with_worker(() => {
    trouble(["t0@co"], :slow(each(20s, 90s)))
    send("earlier", ["t39@co"])
    for n in 0..4 { send("news{n}", ["all@co"]) }
    wait(2s)
    send("team", ["t39@co"])
    expect arrives_at_once("team", 100) and reach("news0") == 0

    Peers.troubles.clear()
    expect becomes_true(70s, () => have_reached("news", 4, 4000))
    expect times_asked("t39@co") == 1
  })
}

test "a note to one person doesn't wait for messages to slow teams" {
  with_worker(() => {
    count: Size = each(8, 16)
    trouble(teams(0, 40), :slow(20s))
    for n, team in teams(0, count) { send("news{n}", [team]) }
    wait(1s)
    send("note", ["p2@co"])
    expect arrives_at_once("note", 1) and reach("news0") == 0
    expect becomes_true(22s, () => have_reached("news", count, 100))
  })
}

test "quick mail doesn't wait for 200 messages that need 50 slow lists" {
  set_time_limit(120s)
  with_worker(() => {
    slow = teams(0, 50)
    trouble(slow, :slow(20s))
    for n in 0..200 { send("news{n}", [slow[n % 50]]) }
    wait(1s)
    send("note", ["p2@co"])
    send("team", ["t50@co"])
    expect becomes_true(2s, () => reach("note") == 1 and reach("team") == 100)

    expect becomes_true(25s, () => have_reached("news", 200, 100))
    expect slow.all(team => times_asked(team) == 1)
  })
}
