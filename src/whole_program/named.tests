// These tests run the real main on held replies that name people. all@co has 100 people, every
// broad reply is held, and Bo writes each one. The moderator is Ivy, and annie@co is Ann's alias.
import bytes { Bytes }
import server/scenarios {
  Peers, becomes_true, checkpoint, main_host, read_file, set_peer, wait, write_file,
}
import ../addresses { Address }
import ../fingerprints
import ../spool { JobId }
import ../test_helpers/machine { brake, post, restart, thread_of, with_worker }
import ../test_helpers/recording_company {
  RecordingCompany, config, readers, readers_in, readers_of, told,
}
import ../threads { Post, Record, Thread }

with scenarios, Peers = RecordingCompany {}

const thread = thread_of("oops")

fn staff() -> List<Text> {
  List.filled_by(95, n => "p{n}") + ["ann", "bo", "cy", "di", "gus"]
}

fn everyone() -> Text { staff().sorted().join(" ") }

fn alias_of(name: Str, server: Str) -> Text {
  "\{\"type\":\"person\",\"address\":\"{name}@co\",\"server\":\"{server}\"\}"
}

fn with_staff(scene: fn()) {
  with_worker(config(max_deliveries: 0), () => {
    Peers.lists["all@co"] = staff().map(name => "{name}@co")
    Peers.lists["pair@co"] = ["cy@co", "di@co"]
    Peers.answers["annie@co"] = alias_of("ann", "east")
    Peers.answers["postmaster@co"] = alias_of("ivy", "west")
    scene()
  })
}

const to_ann = "To: ann@co\nCc: all@co"

fn post_reply(id: Str, fields: Str) { post(id, "bo", "{fields}\nReferences: <oops@co>") }

// Posts a reply, and lets the worker sort it.
fn reply(id: Str, fields: Str) {
  post_reply(id, fields)
  wait(2s)
}

// Returns what `held` says of each waiting reply, after its id and time.
fn listed() -> List<Text> {
  listing = brake("held").stdout
  listing.lines()[1..].map(line => line.words().list()[2..].join(" "))
}

// Decides every waiting reply, and lets the worker send them.
fn moderate(command: Str) {
  expect brake("{command} {thread} --all").exit_code == 0
  wait(10s)
}

test "the person whom a held reply names gets it, and after a discard nobody else has it" {
  with_staff(() => {
    reply("mug", to_ann)
    expect readers("mug") == "ann"
      and told() == "bo"
      and readers_of("Subject: Thread held") == "ivy"
    expect listed() == ["bo@co to 100 Lunch"]
    moderate("discard")
    expect readers("mug") == "ann" and listed().is_empty()
  })
}

test "an alias names its person once, and an unknown address names nobody" {
  with_staff(() => {
    reply("mug", "To: ANN@co, annie@co, typo@co\nCc: cy@co, di@co, all@co")
    expect readers("mug") == "ann cy di"
    expect readers_of("\nTo: ANN@co, annie@co, typo@co\r\n") == "ann cy di"
    expect readers_of("\nCc: cy@co, di@co, all@co\r\n") == "ann cy di"
    moderate("release")
    expect readers("mug") == everyone()
  })
}

test "a reply that names too many people, counting its sender, is held whole" {
  with_staff(() => {
    reply("mug", "To: ann@co, bo@co, cy@co\nCc: di@co, all@co")
    expect readers("mug") == ""
    moderate("release")
    expect readers("mug") == everyone()
  })
}

test "being on a small list or in Bcc names nobody, and a named person's copy doesn't reveal Bcc" {
  with_staff(() => {
    reply("mug", "To: pair@co, ann@co\nCc: all@co\nBcc: gus@co\nDelivered-To: gus@co")
    expect readers("mug") == "ann" and readers_of("gus@co") == ""
  })
}

test "an automatic reply is held whole" {
  with_staff(() => {
    reply("mug", "{to_ann}\nAuto-Submitted: auto-replied")
    expect readers("mug") == "" and listed() == ["bo@co to 100 Lunch"]
  })
}

test "a combined message leaves out the replies that its reader got by name" {
  with_staff(() => {
    reply("one", "To: annie@co, cy@co, di@co\nCc: all@co")
    reply("two", "To: ann@co, cy@co\nCc: all@co")
    reply("three", to_ann)
    before = Peers.letters.size
    moderate("release --combine")
    expect ["one", "two", "three"].all(id => readers(id) == everyone())

    sent = Peers.letters[before..]
    expect readers_in(sent, "") == everyone().trim_prefix("ann ")
    expect readers_in(sent, "Subject: 2 replies") == "di"
    expect sent.count(letter => letter.text.contains("Subject: 3 replies")) == 97
  })
}

test "a relay's retry gives a named person no second copy, before or after a release" {
  with_staff(() => {
    for relay in ["a", "b"] { reply("mug", "Received: from {relay}\n{to_ann}") }
    expect readers("mug") == "ann" and listed().size == 1
    moderate("release")
    reply("mug", "Received: from c\n{to_ann}")
    expect readers("mug") == everyone()
  })
}

test "a named person whose server is down gets the reply later, even if the worker is killed" {
  with_staff(() => {
    set_peer("east", :down)
    reply("mug", to_ann)
    wait(28s)
    restart()
    wait(30s)
    expect listed() == ["bo@co to 100 Lunch"] and readers("mug") == ""

    set_peer("east", :ok)
    expect becomes_true(5m, () => readers("mug") == "ann" and told() == "bo")
  })
}

test "a named person's copy that's still on its way is neither repeated nor dropped by a decision" {
  with_staff(() => {
    (command, reached) = each(("release", everyone()), ("discard", "ann"))
    set_peer("east", :down)
    reply("mug", to_ann)
    moderate(command)
    set_peer("east", :ok)
    wait(5m)
    expect readers("mug") == reached
  })
}

test "a release leaves out those who got the reply, and not those whom it names by then" {
  with_staff(() => {
    reply("mug", "To: annie@co, typo@co\nCc: all@co")
    Peers.answers["annie@co"] = alias_of("cy", "east")
    Peers.answers["typo@co"] = alias_of("di", "west")
    small = `"small_audience": `
    write_file("config.json", config(max_deliveries: 0).replace("{small}3", "{small}{each(0, 3)}"))
    restart()
    wait(10s)
    expect readers("mug") == "ann"
    moderate("release")
    expect readers("mug") == everyone()
  })
}

test "a release that has nobody left to reach sends nothing, and isn't rejected" {
  with_staff(() => {
    reply("mug", to_ann)
    Peers.lists["all@co"] = []
    restart()
    since = checkpoint()
    moderate(each("release", "release --combine"))
    expect readers("mug") == "ann" and since.was_logged("releasing 1")
    expect not since.was_logged("rejected")
  })
}

test "whatever fails, a named person gets one copy, and nobody else any without a release" {
  set_time_limit(120s)
  with_staff(() => {
    Peers.lists["all@co"] = ["ann@co", "bo@co", "cy@co", "di@co"]
    post_reply("mug", "To: annie@co\nCc: all@co")
    simulate(() => wait(1s))
    if each(true, false) { main_host().kill() } else { main_host().power_loss() }
    main_host().start()
    expect becomes_true(6m, () => readers("mug") == "ann" and told() == "bo")
    moderate("release")
    expect readers("mug") == "ann bo cy di"
  })
}

// Leaves the spool as it is if the worker is killed just after it has recorded a reply as held.
fn stop_after_holding(fields: Str) {
  set_peer("east", :down)
  reply("mug", fields)
  main_host().kill()
  set_peer("east", :ok)
  listing = brake("held").stdout
  job = listing.lines()[1].words().list()[0]
  write_file("mail/queue/{job}", read_file("mail/held/{thread}/{job}") else panic("it's held"))
}

test "a job that starts again reaches the same people, whatever has been changed or decided since" {
  with_staff(() => {
    stop_after_holding("To: annie@co\nCc: all@co")
    Peers.answers["annie@co"] = each(alias_of("cy", "east"), `{"type":"unknown"}`)
    is_emptied = each(true, false)
    if is_emptied { Peers.lists["all@co"] = [] }
    is_discarded = each(true, false)
    if is_discarded { moderate("discard") }
    main_host().start()
    wait(10s)
    expect readers("mug") == "ann" and told() == "bo"

    Peers.lists["all@co"] = staff().map(name => "{name}@co")
    restart()
    moderate("release")
    expect readers("mug") == if is_discarded { "ann" } else { everyone() }
  })
}

test "a reply that's released before its own job has finished reaches each person once" {
  with_staff(() => {
    stop_after_holding(to_ann)
    moderate("release")
    main_host().start()
    simulate(only: [], () => wait(10s))
    wait(1m)
    expect readers("mug") == everyone()
  })
}

// A thread as it was saved while every reply was held whole.
data EarlierThread is Bytes {
  records: List<Record>,
  is_held: Bool,
  explained: Map<Address, JobId>,
  needs_new_fingerprints: Bool,
}

test "a reply that an earlier version held stays held whole, even if its job hadn't finished" {
  with_staff(() => {
    main_host().kill()
    raw = "From: bo@co\n{to_ann}\nMessage-ID: <mug@co>\nReferences: <oops@co>\n\n[mug]\n"
    held = Post {
      job: "1",
      fingerprint: fingerprints.of_message(raw),
      sender: "bo@co",
      subject: "",
      is_reply: true,
      reach: 100,
      at: Clock.now(),
    }

    earlier = EarlierThread {
      records: [Record { post: held, status: :held }],
      is_held: true,
      explained: Map.of_pairs([(held.sender, held.job)]),
      needs_new_fingerprints: false,
    }

    write_file("mail/threads/{thread}", bytes.encode(earlier))
    write_file("mail/held/{thread}/1", raw)
    if each(true, false) { write_file("mail/queue/1", raw) }
    main_host().start()
    wait(10s)
    expect readers("mug") == "" and listed() == ["bo@co to 100"]

    reply("later", to_ann)
    expect readers("later") == "ann" and readers("mug") == ""
    moderate("release")
    expect readers("mug") == everyone() and readers("later") == everyone()
  })
}
