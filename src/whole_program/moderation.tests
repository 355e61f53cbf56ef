// These tests run the real main on a moderator's listings, filters and alerts. all@co has 100
// people, and every broad reply is held. The moderator, postmaster@co, is Ivy's alias.
import bytes
import io
import tasks
import server/scenarios {
  Peers, becomes_true, checkpoint, main_host, set_disk_fault, start_command, wait, write_file,
}
import ../addresses { Address }
import ../fingerprints
import ../spool { JobId }
import ../test_helpers/machine { brake, output_of, post, restart, thread_of, with_worker }
import ../test_helpers/recording_company { RecordingCompany, config, readers_of, told }
import ../threads { Policy, Post, Thread }

with scenarios, Peers = RecordingCompany {}

const thread = thread_of("oops")

fn names(prefix: Str, count: Size) -> List<Text> { List.filled_by(count, n => "{prefix}{n}") }

fn people(prefix: Str, count: Size) -> List<Text> { names(prefix, count).map(name => "{name}@co") }

const ivy = `{"type":"person","address":"ivy@co","server":"west"}`

fn with_moderator(scene: fn()) {
  with_worker(config(max_deliveries: 0), () => {
    Peers.lists["all@co"] = people("p", 100)
    Peers.answers["postmaster@co"] = ivy
    scene()
  })
}

const lunch = "Subject: Re: Lunch"
const automatic = "{lunch}\nAuto-Submitted: auto-replied"

fn reply_file(id: Str, from: Str, fields: Str, body: Str) -> Text {
  "From: {from}@co\nTo: all@co\nMessage-ID: <{id}@co>\nReferences: <oops@co>\n{fields}\n\n{body}\n"
}

// Posts a reply to everyone, and lets the worker sort it.
fn reply(id: Str, from: Str, fields: Str = lunch, body: Str = "Hello") {
  write_file("mail/inbox/{id}", reply_file(id, from, fields, body))
  wait(1s)
}

fn alerted(subject: Str = "Re: Lunch") -> Text { readers_of("Subject: Thread held: {subject}\r\n") }

test "an automatic reply gets no explanation, and doesn't use up its sender's one" {
  with_moderator(() => {
    reply("away", "ann", automatic)
    expect told() == "" and readers_of("Hello") == "" and alerted() == "ivy"

    reply("mine", "ann", "{lunch}\nAuto-Submitted: No (written by hand)")
    reply("again", "ann")
    expect told() == "ann" and readers_of("In-Reply-To: <mine@co>") == "ann"
  })
}

// Runs a command on the storm's thread, and returns what it prints.
fn moderate(command: Str, options: Str = "") -> Text { output_of("{command} {thread} {options}") }

// Returns each listed reply's sender, followed by the line under it.
fn listed(options: Str = "") -> List<Text> {
  listing = moderate("held", options)
  listing.lines()[1..].chunks(2).map(pair => "{pair[0].words().list()[2]}{pair[1]}")
}

fn hold_five() {
  reply("a", "ann", automatic, "Away until Monday")
  reply("b", "bo", lunch, "Please REMOVE\nme")
  reply("c", "cy", "{lunch}\nContent-Transfer-Encoding: base64", "VW5zdWJzY3JpYmU=")
  reply("d", "di", lunch, "It's mine\n> remove me")
  reply("e", "ed", "Subject: Remove me\nBcc: gus@co", "Second floor")
}

test "one thread's listing is its lines from held, with each reply's words under it" {
  with_moderator(() => {
    hold_five()
    plain = brake("held").stdout
    write_file("mail/inbox/other", reply_file("o", "flo", lunch, "Hi").replace("oops", "other"))
    wait(1s)

    expect moderate("held").lines().filter(line => not line.starts_with("    ")) == plain.lines()
    expect listed() == [
      "ann@co    [auto] Away until Monday",
      "bo@co    Please REMOVE me",
      "cy@co    Unsubscribe",
      "di@co    It's mine",
      "ed@co    Second floor",
    ]

    _ = moderate("discard", "--all")
    _ = moderate("reopen")
    expect moderate("held") == "thread {thread}: open, 0 waiting\n"
  })
}

test "a listing has the first 72 characters of the words, made safe for a terminal" {
  with_moderator(() => {
    reply("long", "ann", lunch, "{"é".repeat(80)} mug")
    reply("red", "bo", automatic, "\u{1b}[31m{"x".repeat(80)}")
    reply("html", "cy", "Content-Type: text/html")
    expect listed()
      == ["ann@co    {"é".repeat(72)}", "bo@co    [auto] \u{fffd}[31m{"x".repeat(67)}", "cy@co    "]
  })
}

test "a filtered listing has just the replies that it chooses, but counts all that are waiting" {
  with_moderator(() => {
    hold_five()
    pleas = `--saying "remove  me" --saying unsubscribe`
    expect moderate("held", pleas).starts_with("thread {thread}: held, 5 waiting\n")
    expect listed(pleas) == ["bo@co    Please REMOVE me", "cy@co    Unsubscribe"]
    expect listed("--automatic") == ["ann@co    [auto] Away until Monday"]
    expect listed("--from CY@co {pleas}") == ["cy@co    Unsubscribe"]
    expect moderate("held", "--saying gus@co") == "thread {thread}: held, 5 waiting\n"
  })
}

test "a filter goes by the sender that's listed, and by all of the words" {
  with_moderator(() => {
    reply("long", "boss", lunch, "{"é".repeat(80)} mug -x")
    for options in ["--saying mug", "--saying -x", "--from ann@co"] {
      expect listed(options) == ["ann@co    {"é".repeat(72)}"]
    }

    for options in ["--from boss@co", "--from ann", "--from ''"] {
      expect listed(options).is_empty()
    }
  })
}

fn reach(text: Str) -> Int { Peers.letters.count(letter => letter.text.contains(text)) }
fn everyone() -> Text { names("p", 100).sorted().join(" ") }

test "a moderator clears a storm with filters" {
  with_moderator(() => {
    hold_five()
    expect moderate("discard", "--automatic --from bo@co") == "discarded 0 replies\n"
    expect moderate("discard", "--saying gus@co") == "discarded 0 replies\n"
    expect moderate("discard", `--saying "remove me" --saying unsubscribe`)
      == "discarded 2 replies\n"
    expect moderate("release", "--from DI@CO") == "released 1 reply\n"
    expect moderate("release", "--from DI@CO") == "released 0 replies\n"
    wait(10s)
    expect readers_of("It's mine") == everyone() and reach("To: all@co") == 100
    expect listed() == ["ann@co    [auto] Away until Monday", "ed@co    Second floor"]
  })
}

test "the replies that a filter releases can be combined" {
  with_moderator(() => {
    hold_five()
    expect moderate("release", "--saying mine --saying floor --combine") == "released 2 replies\n"
    wait(10s)
    expect readers_of("Subject: 2 replies") == everyone()
      and readers_of("To: all@co") == "gus {everyone()}"
    expect readers_of("It's mine") == everyone()
      and readers_of("Second floor") == "gus {everyone()}"
  })
}

test "a filter that's mixed with another way of choosing changes nothing" {
  with_moderator(() => {
    hold_five()
    before = moderate("held")
    named = before.lines()[1].words().list()[0]
    for command in ["release", "discard"] {
      for filter in ["--automatic", "--from ann@co", "--saying away"] {
        for other in ["--all", named, "--saying ''"] {
          expect brake("{command} {thread} {filter} {other}").exit_code == 2
        }
      }
    }

    expect moderate("held") == before
  })
}

// Where a reply has the words "remove me".
table Plea  | fields: Str                    | body: Str                     | is_said: Bool {
  nowhere   | "Subject: Hi"                  | "Mine"                        | false
  said      | "Subject: Hi"                  | "Do Remove\n\tme."            | true
  subject   | "Subject: Remove me"           | "Mine"                        | false
  quoted    | "Subject: Hi"                  | "Mine\n> remove me"           | false
  below     | "Subject: Hi"                  | "Mine\nFrom: Bo\n\nremove me" | false
  signature | "Subject: Hi"                  | "Mine\n-- \nremove me"        | false
  html      | "Content-Type: text/html"      | "remove me"                   | false
  enclosed  | "Content-Type: message/rfc822" | "\nremove me"                 | false
}

data Drawn { plea: Plea, is_automatic: Bool, is_from_bo: Bool }
type Storm = List<Drawn> where 1 <= it.size <= 6

test "a filter decides just the replies that it lists, and none that only quotes its text" (
  storm: Storm,
  only_automatic: Bool,
  only_bo: Bool,
  only_pleas: Bool,
  is_release: Bool,
) {
  set_time_limit(120s)
  with_moderator(() => {
    Peers.lists["all@co"] = people("p", 4)
    for n, drawn in storm {
      mark = "Auto-Submitted: {if drawn.is_automatic { "auto-replied" } else { "no" }}"
      from = if drawn.is_from_bo { "bo" } else { "ann" }
      reply("r{n}", from, "{mark}\n{drawn.plea.fields}", drawn.plea.body)
    }

    var options = if only_pleas { "--saying 'remove me'" } else { "" }
    if only_bo { options.add(" --from bo@co") }
    if only_automatic or options == "" { options.add(" --automatic") }
    is_chosen = storm.map(drawn => {
      (drawn.plea.is_said or not only_pleas)
        and (drawn.is_from_bo or not only_bo)
        and (drawn.is_automatic or not options.contains("--automatic"))
    })

    ids = listed_ids("")
    chosen = ids.filter(id => is_chosen[ids.find(id) else panic("it's there")])
    expect ids.size == storm.size and listed_ids(options) == chosen
    _ = moderate(if is_release { "release" } else { "discard" }, options)
    expect listed_ids("") == ids.filter(id => not chosen.has(id))
    wait(2s)
    for n, was_chosen in is_chosen {
      expect reach("Message-ID: <r{n}@co>") == if was_chosen and is_release { 4 } else { 0 }
    }
  })
}

fn listed_ids(options: Str) -> List<Text> {
  listing = moderate("held", options)
  listing.lines()[1..].chunks(2).map(pair => copy pair[0].words().list()[0])
}

test "of several moderators who filter at once, one decides each reply" {
  with_moderator(() => {
    Peers.lists["all@co"] = people("p", 4)
    hold_five()
    commands = ["release", "discard", "release"]
    reports =
      simulate(only: [], () => tasks.map(commands, command => moderate(command, "--saying mine")))
    wait(1m)
    expect reports.map(report => report.words().list()[1]).sorted() == ["0", "0", "1"]
    expect reach("It's mine") == if reports[1] == "discarded 1 reply\n" { 0 } else { 4 }
    expect listed().size == 4
  })
}

test "mail keeps moving while a command reads a reply" {
  with_moderator(() => {
    hold_five()
    set_disk_fault(:stalled("mail/held/{thread}/{listed_ids("")[4]}"))
    command = each("held", "release", "discard")
    reading = start_command("--spool mail {command} {thread} --saying 'remove me' --saying mine")
    wait(1s)

    post("small", "cy", "To: bo@co\nReferences: <oops@co>")
    reply("late", "flo", lunch, "Remove me")
    expect becomes_true(2s, () => readers_of("[small]") == "bo" and told().contains("flo"))
    expect moderate("discard", listed_plainly("bo@co")) == "discarded 1 reply\n"
    expect reading.exit_code() is none

    // Bo's has been decided meanwhile, and Flo's came too late, so only Di's is left.
    set_disk_fault(:ok)
    expect becomes_true(2s, () => reading.exit_code() == 0)
    expect command == "held" or reading.stdout().ends_with(" 1 reply\n")
  })
}

// Returns the id of this sender's waiting reply, without reading any.
fn listed_plainly(sender: Str) -> Text {
  listing = brake("held").stdout
  line = listing.lines().first_where(each => each.contains(sender)) else panic("it's waiting")
  copy line.words().list()[0]
}

test "the moderator gets one alert for each hold" {
  with_moderator(() => {
    for name in ["ann", "bo", "cy"] { reply(name, name) }
    expect alerted() == "ivy" and readers_of("held {thread}") == "ivy"

    _ = moderate("reopen")
    reply("fourth", "di")
    reply("fifth", "ed", "Subject: Stop")
    expect alerted() == "ivy ivy" and readers_of("Thread held") == "ivy ivy"
  })
}

test "a moderator's lookup that's slow or failing delays only the alert" {
  with_moderator(() => {
    if each(true, false) {
      Peers.answers["postmaster@co"] = "Try again later"
    } else {
      Peers.slow_address = "postmaster@co"
    }

    for name in ["ann", "bo"] { reply(name, name) }
    post("small", "cy", "To: di@co\nReferences: <oops@co>")
    _ = moderate("release", "--from bo@co")
    wait(5s)
    expect listed() == ["ann@co    Hello"] and told() == "ann bo" and readers_of("[small]") == "di"
    expect readers_of("Hello") == everyone() and alerted() == ""

    wait(1m)
    Peers.answers["postmaster@co"] = ivy
    wait(10m)
    expect alerted() == "ivy"
  })
}

test "an alert that reaches nobody is logged" {
  with_moderator(() => {
    Peers.answers["postmaster@co"] = each(`{"type":"unknown"}`, `{"type":"list"}`)
    since = checkpoint()
    reply("first", "ann")
    restart()
    wait(10m)
    expect since.log_lines().count(line => line.contains("reaches nobody")) == 1
    expect alerted() == "" and told() == "ann"
  })
}

test "whatever fails, each of 30 moderators gets one alert, and a reply to it joins the thread" {
  set_time_limit(120s)
  with_moderator(() => {
    _ = Peers.answers.swap_remove("postmaster@co")
    Peers.lists["postmaster@co"] = people("m", 20) + ["deputies@co"]
    Peers.lists["deputies@co"] = people("m", 30)[19..].map(address => copy address)
    simulate(() => reply("first", "ann"))
    if each(true, false) { main_host().kill() } else { main_host().power_loss() }
    main_host().start()
    moderators = names("m", 30).sorted().join(" ")
    expect becomes_true(6m, () => alerted() == moderators and told() == "ann")

    alert = Peers.letters.first_where(letter => letter.to == "m0@co") else panic("it has come")
    id = copy (alert.text.cut_text("Message-ID: <").1 else panic("it has an id")).cut('>').0
    write_file(
      "mail/inbox/answer",
      reply_file("answer", "bo", lunch, "Seen").replace("oops@co", id),
    )
    wait(10s)
    expect listed() == ["ann@co    Hello", "bo@co    Seen"]
      and readers_of("Thread held") == moderators
  })
}

test "whatever fails, a hold has one alert, even if its first reply then reaches nobody" {
  set_time_limit(120s)
  with_moderator(() => {
    Peers.lists["some@co"] = people("p", 4)
    write_file("mail/inbox/a", reply_file("a", "p0", "Subject: One", "Hi").replace("all@", "some@"))
    write_file("mail/inbox/b", reply_file("b", "p1", "Subject: Two", "Hi"))
    simulate(() => wait(1s))
    main_host().kill()
    if each(true, false) { Peers.lists["some@co"] = [] }
    main_host().start()
    expect becomes_true(6m, () => told() == "p1" or told() == "p0 p1")
    wait(10s)
    expect readers_of("Thread held") == "ivy"
  })
}

test "a thread that an earlier version held can be filtered, and causes no alert" {
  with_moderator(() => {
    main_host().kill()
    main_host().run_function(() => io.remove("mail/alerts") catch e { panic("{e}") })

    // That version took every reply to be written by hand.
    var earlier = Thread.new()
    for (job, from, fields) in [("1", "ann", automatic), ("2", "bo", lunch)] {
      raw = reply_file(job, from, fields, "Away")
      post = Post {
        job: JobId(job),
        fingerprint: fingerprints.of_message(raw),
        sender: Address("{from}@co"),
        subject: "Re: Lunch",
        is_reply: true,
        reach: 100,
        at: Clock.now(),
      }

      _ = earlier.admit(post, Policy { small_audience: 3, max_deliveries: 0, window: 1h })
      write_file("mail/held/{thread}/{job}", raw)
    }

    write_file("mail/threads/{thread}", bytes.encode(earlier))
    expect listed("--automatic") == ["ann@co    [auto] Away"]

    main_host().start()
    reply("further", "cy")
    expect moderate("discard", "--automatic") == "discarded 1 reply\n"
    expect listed().sorted() == ["bo@co    Away", "cy@co    Hello"]
    expect told() == "cy" and readers_of("Thread held") == ""
  })
}
