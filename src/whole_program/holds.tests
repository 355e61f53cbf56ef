// These tests run the real main on runaway threads, and see which replies it holds and who is told.
import server/scenarios { Peers, becomes_true, main_host, wait }
import ../test_helpers/machine { brake, files_in, post, with_worker }
import ../test_helpers/recording_company {
  Letter, RecordingCompany, arrives, config, readers, readers_of, told,
}
import ../test_helpers/small_storm { answer, everyone, hold_two, reply_all, start_storm }

with scenarios, Peers = RecordingCompany {}

test "a runaway thread holds broad replies, and lets all other mail through" {
  with_worker(config(), () => {
    start_storm()
    reply_all("broad", "cy")
    post("hidden", "cy", "To: ann@co\nBcc: all@co\nReferences: <oops@co>")
    post("named", "cy", "To: ann@co, bo@co\nCc: di@co, ed@co\nReferences: <oops@co>")
    wait(2s)
    post("small", "cy", "To: ann@co, bo@co\nCc: di@co\nReferences: <oops@co>")
    post("other", "cy", "To: all@co\nReferences: <news@co>")
    expect arrives("small", "ann bo di") and arrives("other", everyone)
    expect ["broad", "named"].all(id => readers(id) == "") and files_in("queue") == 0
    expect readers("hidden") == "ann"
  })
}

test "a hold outlasts a restart and the window, and covers replies that name only their parent" {
  with_worker(config(), () => {
    start_storm()
    post("child", "cy", "To: all@co\nIn-Reply-To: <second@co>")
    wait(2s)
    main_host().power_loss()
    main_host().move_clock(2h)
    main_host().start()
    post("grandchild", "cy", "To: all@co\nIn-Reply-To: <child@co>")
    wait(2s)
    expect readers("child") == "" and readers("grandchild") == "" and files_in("queue") == 0
  })
}

test "a hold covers the replies below one that arrived before its parent" {
  with_worker(config(), () => {
    start_storm()
    answer("child", "parent", "ann")
    answer("parent", "oops", "ann")
    answer("grandchild", "child", "all")
    expect readers("child") == "ann" and readers("grandchild") == "" and told("Lunch") == "cy"
  })
}

test "a storm below a message that's late isn't let loose when that arrives" {
  with_worker(config(), () => {
    for n in 0..each(2, 3) { answer("storm{n}", "late", "all") }
    answer("late", "oops", "ann")
    answer("next", each("late", "storm0"), "all")
    expect readers("storm1") == everyone and readers("next") == "" and told("Lunch") == "cy"
  })
}

test "once a late message joins two runaway threads, new replies are held in the upper one" {
  with_worker(config(), () => {
    start_storm()
    for n in 0..2 { answer("storm{n}", "late", "all") }
    answer("above", "oops", "all")
    answer("late", "oops", "ann")
    answer("below", "late", "all")
    listing = brake("held").stdout
    expect listing.lines().size == 3
      and listing.contains("held, 2 waiting")
      and told("Lunch") == "cy"
  })
}

test "replies count toward their thread's limit for an hour" {
  with_worker(config(), () => {
    (pause, reached) = each((59m, ""), (61m, everyone))
    start_storm()
    main_host().move_clock(pause)
    answer("third", "oops", "all")
    expect readers("third") == reached
  })
}

test "a hold covers a reply whose references begin with a message that never came here" {
  with_worker(config(), () => {
    start_storm()
    post("cut", "cy", "To: all@co\nReferences: <private@co> <second@co>")
    wait(2s)
    expect readers("cut") == "" and told("Lunch") == "cy"
  })
}

test "a thread runs away even if each reply's references begin with an unknown message" {
  with_worker(config(), () => {
    post("oops", "ann", "To: all@co")
    wait(2s)
    for n in 0..3 {
      post("r{n}", "cy", "To: all@co\nReferences: <private{n}@co> <oops@co>")
      wait(2s)
    }

    expect readers("r1") == everyone and readers("r2") == ""
  })
}

test "a hold covers a reply that names its thread between two unknown messages" {
  with_worker(config(), () => {
    start_storm()
    post("between", "cy", "To: all@co\nReferences: <private@co> <second@co> <aside@co>")
    wait(2s)
    expect readers("between") == "" and told("Lunch") == "cy"
  })
}

test "a hold covers a reply whose mail program wrote the id carelessly" {
  with_worker(config(), () => {
    start_storm()
    post("careless", "cy", "To: all@co\nIn-Reply-To: {each("oops@co", "<oops@\n co>")}")
    wait(2s)
    expect readers("careless") == "" and told("Lunch") == "cy"
  })
}

test "a hold covers a reply whose id was used before, in another thread" {
  with_worker(config(), () => {
    start_storm()
    answer("same", "news", "ann")
    answer("same", "oops", "all")
    expect readers("same") == "ann" and told("Lunch") == "cy"
  })
}

test "a reply that names only unknown messages, or a message that names none, passes a hold" {
  with_worker(config(), () => {
    _ = hold_two()
    answer("stray", "private", "all")
    post("oops", "cy", "To: all@co")
    expect arrives("stray", everyone)
    expect arrives("oops", "ann ann bo bo cy cy di di ed ed flo flo")
  })
}

// Returns the ids of these letters and of the replies inside them, without their @co.
fn message_ids(letters: [Letter]) -> List<Text> {
  lines = letters.flat_map(letter => letter.text.lines().map(line => copy line))
  ids = lines.filter_map(line => copy (try line.strip_prefix("Message-ID: <")).trim_suffix("@co>"))
  Set.of(ids).keys()
}

test "a hold covers a reply that names only the combined message" {
  with_worker(config(), () => {
    (thread, _, _) = hold_two()
    expect brake("release {thread} --all --combine").exit_code == 0
    expect arrives("fourth", "cy di ed flo hal")
    combined = Peers.letters.filter(letter => letter.text.contains("Subject: 2 replies"))
    answer("again", message_ids(combined)[0], "all")
    expect readers("again") == ""
  })
}

test "whichever letter of a held thread a broad reply answers, it's held in that thread" {
  with_worker(config(), () => {
    (thread, _, _) = hold_two()
    expect brake("release {thread} {each("--all", "--all --combine")}").exit_code == 0
    expect arrives("fourth", "cy di ed flo hal")
    main_host().power_loss()
    main_host().start()

    ids = message_ids(Peers.letters)
    for n, id in ids { answer("again{n}", id, "all") }
    expect readers_of("[again") == ""
    expect brake("held").stdout.starts_with("thread {thread}: held, {ids.size} waiting\n")
  })
}

test "a storm that's waiting for a slow list delays no other mail" {
  with_worker(config(), () => {
    Peers.slow_address = each("all@co", "sales@co")
    for id in 0..20 { reply_all("storm{id}", "bo") }
    wait(1s)
    post("small", "cy", "To: ann@co\nReferences: <oops@co>")
    post("contract", "cy", "To: legal@co")
    expect becomes_true(
      2s,
      () => readers("small") == "ann" and readers("contract") == "flo gus hal ivy",
    )

    expect becomes_true(1m, () => files_in("queue") + files_in("outbox") == 0)
    expect Peers.letters.count(letter => letter.text.contains("[storm")) == 12
    expect Peers.lookups.count(address => address == "all@co") == 1
  })
}

test "each sender is told once, by whichever address they write from" {
  with_worker(config(), () => {
    start_storm()
    for id, sender in ["ann", "boss", "cy", "cy", "gus", "all", "stranger"] {
      reply_all("r{id}", sender)
    }

    wait(5s)
    expect told("Lunch") == "ann cy gus" and Peers.letters.size == 18 + 3 and files_in("queue") == 0
  })
}

test "whatever fails, a held reply isn't delivered and its sender is told once" {
  with_worker(config(), () => {
    start_storm()
    for id in ["third", "fourth"] { reply_all(id, "cy") }
    simulate(() => wait(1s))
    main_host().power_loss()
    main_host().start()
    expect becomes_true(6m, () => files_in("inbox") + files_in("queue") + files_in("outbox") == 0)
    expect told("Lunch") == "cy" and Peers.letters.size == 18 + 1
  })
}
