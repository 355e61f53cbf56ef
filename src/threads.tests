const policy = Policy { small_audience: 5, max_deliveries: 100, window: 1h }

fn reply(number: Size, reach: Size, minute: Int = 0, sender: Address = "ann@co") -> Post {
  at = Moment.epoch() + 1m * minute
  Post { job: "{number}", fingerprint: "{number}", sender, subject: "", is_reply: true, reach, at }
}

test "the reply that reaches the limit goes out, and further broad ones are held" {
  var thread = Thread.new()
  expect thread.admit(Post { ..reply(1, 50_000), is_reply: false }, policy) is :deliver
  expect thread.admit(reply(2, 99), policy) is :deliver
  expect thread.admit(reply(3, 50_000), policy) is :deliver
  expect thread.admit(reply(4, 6), policy) is :hold_and_explain
  expect thread.admit(reply(5, 5), policy) is :deliver
  expect thread.admit(reply(6, 6, minute: 600), policy) is :hold
  expect thread.admit(reply(7, 6, minute: 600, sender: "bo@co"), policy) is :hold_and_explain
}

test "only deliveries within the window count, even if the clock goes back" {
  (minute, is_held) = each((59, true), (60, false), (-600, true))
  var thread = Thread.new()
  expect thread.admit(reply(1, 100), policy) is :deliver
  expect (thread.admit(reply(2, 100, minute), policy) is not :deliver) == is_held
}

test "a job that starts again gets the same verdict, and a second copy gets nothing" {
  var thread = Thread.new()
  posts = [reply(1, 100), reply(2, 100), reply(3, 100)]
  for _ in 0..2 {
    expect posts.map(post => thread.admit(post, policy)) == [:deliver, :hold_and_explain, :hold]
  }

  for post in posts {
    expect thread.admit(Post { ..post, job: "f" }, policy) is :repeat
  }
}

data Drawn { reach: u8, pause: u8, is_from_bo: Bool }

test "no hour has more than the limit and one more broad reply, and nobody is told twice" (
  replies: List<Drawn>,
) {
  var thread = Thread.new(), minute = 0, sent = List<(Int, Int)>(), told = Set<Text>()
  for number, drawn in replies {
    minute += drawn.pause
    post = reply(number, drawn.reach, minute, if drawn.is_from_bo { "bo@co" } else { "ann@co" })
    match thread.admit(post, policy) {
      :deliver => {
        expect drawn.reach <= 5
          or sent.filter(each => minute - each.0 < 60).sum(each => each.1) < 100
        sent.push((minute, drawn.reach))
      }
      :hold_and_explain => expect told.add(post.sender)
      :hold => expect told.has(post.sender)
      :repeat => panic("each reply is new")
    }
  }
}

fn runaway() -> Thread {
  var thread = Thread.new()
  for number in 1..=4 { _ = thread.admit(reply(number, 100), policy) }
  thread
}

test "a reply is decided once, and a decision that names another changes nothing" {
  var thread = runaway()
  thread.decide(["3", "2", "3"], :release("a"))
  wrong: JobId = each("1", "2", "9")
  expect thread.decide(["4", wrong], :release("b")) fails NotWaiting { .. }
  expect thread.released_by("a") == ["2", "3"] and thread.released_by("b").is_empty()

  thread.decide(["4"], :discard)
  expect thread.waiting().is_empty() and thread.is_held
  expect thread.admit(reply(2, 100), policy) is not :deliver
}

test "a reopened thread can run away again" {
  var thread = runaway()
  thread.reopen()
  expect thread.admit(reply(5, 100), policy) is :deliver
  expect thread.admit(reply(6, 100), policy) is :hold
  expect thread.waiting().size == 4
}

test "old records are forgotten once they're settled" {
  var thread = runaway()
  thread.decide(["2"], :release("a"))
  thread.decide(["3"], :discard)
  later = Moment.epoch() + 1h
  thread.forget(later, Set.of(["1", "a"]))
  expect thread.records.map(record => record.post.job) == ["1", "2", "4"]
  thread.forget(later, Set())
  expect thread.records.map(record => record.post.job) == ["4"]
}

test "an automatic reply is passed, counted and held like any other, but never explained" (
  replies: List<(Drawn, Bool)>,
) {
  var thread = Thread.new(), by_hand = Thread.new(), told = Set<Text>()
  for number, (drawn, is_automatic) in replies {
    post = reply(number, drawn.reach, 0, if drawn.is_from_bo { "bo@co" } else { "ann@co" })
    is_held = by_hand.admit(post, policy) is not :deliver
    is_explained = is_held and not is_automatic and told.add(post.sender)
    for _ in 0..2 {
      expect (thread.admit(post, policy, is_automatic) is :hold_and_explain) == is_explained
    }

    expect thread.records == by_hand.records and thread.is_held == by_hand.is_held
  }
}

fn people(first: Int, count: Size) -> Audience {
  Map.of_pairs(List.filled_by(count, n => (Address("p{first + n}@co"), Text("east"))))
}

test "a held reply is let through to the people that it names, if they're few and it's by hand" {
  (count, is_automatic, expected) =
    each((0, false, 0), (1, false, 1), (5, false, 5), (6, false, 0), (1, true, 0))
  var thread = runaway()
  expect thread.admit(reply(5, 100), policy, is_automatic, people(0, count)) is :hold
  expect thread.let_through_to("5") == people(0, expected)
  expect thread.still_owed("5", people(0, 100)) == people(expected, 100 - expected)
  expect thread.still_owed("4", people(0, 100)) == people(0, 100)
}

test "a job that starts again is let through to the same people, and a second copy to nobody" {
  (first, second) = (people(0, each(0, 2, 6)), people(1, each(0, 2, 6)))
  var thread = runaway()
  _ = thread.admit(reply(5, 100), policy, false, first)
  before = copy thread
  expect thread.admit(reply(5, 100), policy, false, second) is :hold
  expect thread.admit(Post { ..reply(5, 100), job: "f" }, policy, false, second) is :repeat
  expect thread == before
}

test "the copies that are let through don't count toward a thread's limit" {
  var thread = runaway()
  _ = thread.admit(reply(5, 100), policy, false, people(0, 5))
  expect thread.growth(Moment.epoch(), 1h) == 100
}

test "whom a reply was let through to is forgotten along with it" {
  var thread = runaway()
  for number in 5..=7 {
    _ = thread.admit(reply(number, 100), policy, false, people(number, 1))
  }

  thread.decide(["5"], :release("a"))
  thread.decide(["6"], :discard)
  later = Moment.epoch() + 1h
  thread.forget(later, Set.of(["a"]))
  expect thread.let_through.keys() == ["5", "7"]
  thread.forget(later, Set())
  expect thread.let_through.keys() == ["7"]
}
