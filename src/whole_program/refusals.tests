// These tests run the real main against a server that refuses some people's mail.
import json
import server/scenarios {
  Peers, becomes_true, checkpoint, main_host, read_file, set_peer, set_peer_deadline, wait,
}
import ../outbox { Shipment }
import ../test_helpers/faulty_company { FaultyCompany, config, people, teams }
import ../test_helpers/machine { is_idle, names_in, post, with_worker }

with scenarios, Peers = FaultyCompany {}

fn settles() -> Bool { becomes_true(10m, () => is_idle()) }

// Sends the message "news" to a list of these people.
fn send_news(to: [Text]) {
  Peers.lists["some@co"] = to
  post("news", "p1", "To: some@co")
}

fn readers(id: Str) -> List<Text> { Peers.readers.get(id)?.keys().sorted() else [] }

fn without(all: [Text], some_of: [Text]) -> List<Text> {
  all.filter(each => not some_of.has(each)).sorted()
}

// Returns the people whom refused/ shows, each as often as it does.
fn given_up() -> List<Text> {
  var found = List<Text>()
  for name in names_in("refused") {
    kept = json.try_decode<Shipment>(read_file("mail/refused/{name}") else "")
      else panic("a refused copy is malformed")
    expect kept.message.ends_with("\r\n\r\n[news]\r\n")
    for address in kept.recipients { found.push(address) }
  }

  found.sorted()
}

test "one closed mailbox costs nobody else their mail, and its batch at most 30 requests" {
  with_worker(config(), () => {
    closed = each("p0@co", "p1999@co")
    Peers.closed.add(closed)
    send_news(teams(0, 20))
    expect settles() and readers("news") == without(people(0, 2000), [closed])
    expect given_up() == [closed] and Peers.requests <= 3 + 30
  })
}

const ten = people(0, 10)
const closed_two: List<Text> = ["p2@co", "p9@co"]

test "of ten people, the eight whom the server accepts get the message" {
  with_worker(config(), () => {
    Peers.closed = Set.of(closed_two)
    send_news(ten)
    expect settles() and readers("news") == without(ten, closed_two)
    expect given_up() == closed_two and names_in("refused").size == 1
  })
}

test "a worker that's killed partway through a refused batch sends nobody a second copy" {
  with_worker(config(), () => {
    Peers.closed = Set.of(closed_two)
    set_peer("east", :slow(1s))
    send_news(ten)
    accepted = each(1, 3, 6)
    expect becomes_true(30s, () => readers("news").size >= accepted) and readers("news").size < 8
    main_host().kill()
    Peers.closed.clear()
    main_host().start()
    expect settles() and readers("news") == without(ten, given_up())
    expect given_up().all(address => closed_two.has(address))
  })
}

test "if everyone is refused, refused/ shows them all with one copy of the message" {
  with_worker(config(), () => {
    Peers.closed = Set.of(ten)
    send_news(ten)
    expect settles() and given_up() == ten and names_in("refused").size == 1
  })
}

type Mailboxes = List<Bool> where 1 <= it.size <= 12

test "whichever mailboxes are closed, the rest get the message, and refused/ shows just those" (
  is_closed: Mailboxes,
) {
  set_time_limit(120s)
  with_worker(config(), () => {
    everyone = people(0, is_closed.size)
    for at, address in everyone {
      if is_closed[at] { Peers.closed.add(address) }
    }

    closed = Peers.closed.keys().sorted()
    since = checkpoint()
    send_news(everyone)
    expect settles() and readers("news") == without(everyone, closed)
    expect given_up() == closed and names_in("refused").size == min(closed.size, 1)
    expect everyone.all(address => not since.was_logged(address))
  })
}

test "whatever fails, each person has one copy, or else was refused alone and is in refused/" {
  set_time_limit(120s)
  with_worker(config(), () => {
    four = people(0, 4)
    Peers.closed = Set.of(["p0@co", "p1@co"])
    send_news(four)
    simulate(() => wait(1s))
    main_host().power_loss()
    main_host().start()
    expect settles() and readers("news") == ["p2@co", "p3@co"]
    expect given_up() == ["p0@co", "p1@co"] and names_in("refused").size == 1
  })
}

// A server that keeps refusing would hide a batch that's sent again when it shouldn't be.
test "wherever the worker is stopped, it sends nothing twice to a server that relents" {
  set_time_limit(120s)
  with_worker(config(), () => {
    three = people(0, 3)
    Peers.closed.add("p1@co")
    Peers.relents = true

    // No worker could tell that a server will accept an old try, after it has refused a newer one.
    set_peer_deadline("east", 100ms)
    send_news(three)
    simulate(only: [:crash, :power_loss], () => wait(1s))
    expect settles() and readers("news") == without(three, given_up())
    expect given_up().all(address => Peers.refused_alone.has(address))
  })
}

test "a part of a refused batch that keeps failing holds up none of the others" {
  with_worker(config(), () => {
    Peers.closed.add("p0@co")
    Peers.jammed.add("p1@co")
    send_news(ten)
    expect becomes_true(5s, () => readers("news") == ten[2..]) and given_up() == ["p0@co"]
    Peers.jammed.clear()
    expect settles() and readers("news") == ten[1..]
  })
}

test "other mail keeps moving while a batch is taken apart" {
  with_worker(config(), () => {
    Peers.closed = Set.of(people(0, 100))
    set_peer("east", :slow(200ms))
    send_news(teams(0, 1))
    wait(3s)
    post("team", "p1", "To: t1@co")
    post("note", "p1", "To: p500@co")
    expect becomes_true(2s, () => readers("team").size == 100 and readers("note").size == 1)
    expect given_up().size < 100
  })
}

test "400 and 413 refuse a whole request, even a part of a batch" {
  with_worker(config(), () => {
    Peers.closed.add("p0@co")
    Peers.jammed.add("p9@co")
    send_news(ten)
    wait(10s)
    expect readers("news") == ten[1..5]
    since = checkpoint()
    set_peer("east", :status(each(400, 413)))
    expect settles() and given_up() == without(ten, ten[1..5])
    expect names_in("refused").size == 1 and since.outgoing_calls("POST").size == 1
  })
}
