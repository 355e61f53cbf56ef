// These tests run the real main on a simulated machine.
import tasks
import server/scenarios {
  CommandResult, Peers, becomes_true, main_host, read_file, run_command, wait, write_file,
}
import ./test_helpers/machine {
  brake, files_in, is_idle, names_in, post, restart, shown, thread_of, with_worker, without_worker,
}
import ./test_helpers/recording_company {
  Letter, RecordingCompany, arrives, config, max_combined_bytes, readers, readers_in, readers_of,
  told,
}
import ./test_helpers/small_storm { answer, everyone, hold_two, reply_all, start_storm }

with scenarios, Peers = RecordingCompany {}

test "a second worker, or one with a bad config, doesn't start" {
  with_worker(config(), () => {
    second = brake("run config.json")
    expect second.exit_code == 1 and second.stderr.contains("another worker")
    write_file("bad.json", config().replace(`"batch_size": 2`, `"batch_size": 0`))
    expect run_command("--spool other run bad.json").exit_code == 2
  })
}

test "a config whose URL has no scheme is refused with 2" {
  settings = `{"directory": "directory.example.com", "servers": {}, "moderator": "postmaster@co"}`
  without_worker(() => {
    write_file("config.json", settings)
    expect brake("run config.json")
      == CommandResult { exit_code: 2, stderr: "brake: the URL for directory isn't valid\n" }
  })
}

test "whichever setting is wrong, the worker names it and exits with 2" {
  without_worker(() => {
    settings = config().replace("\"batch_size", `"window_minutes": 60, "batch_size`)
    numbers = [
      "window_minutes", "batch_size", "small_audience", "max_deliveries", "max_combined_bytes",
    ]
    (name, start, damage) = if each(true, false) {
      (each(numbers), "", "-")
    } else {
      (each("directory", "east", "west", "moderator"), "\"", `\t`)
    }

    setting = "\"{name}\": {start}"
    write_file("config.json", settings.replace(setting, setting + damage))
    refused = brake("run config.json")
    expect refused.exit_code == 2 and refused.stderr.contains(name)
  })
}

test "a runaway thread holds broad replies, and lets all other mail through" {
  with_worker(config(), () => {
    start_storm()
    reply_all("broad", "cy")
    post("hidden", "cy", "To: ann@co\nBcc: all@co\nReferences: <oops@co>")
    post("named", "cy", "To: ann@co, bo@co\nCc: di@co, ed@co\nReferences: <oops@co>")
    wait(2s)
    post("small", "cy", "To: ann@co, bo@co\nCc: di@co\nReferences: <oops@co>")
    post("other", "cy", "To: all@co\nReferences: <news@co>")
    expect arrives("small", "ann bo di") and arrives("other", everyone)
    expect ["broad", "named"].all(id => readers(id) == "") and files_in("queue") == 0
    expect readers("hidden") == "ann"
  })
}

test "a hold outlasts a restart and the window, and covers replies that name only their parent" {
  with_worker(config(), () => {
    start_storm()
    post("child", "cy", "To: all@co\nIn-Reply-To: <second@co>")
    wait(2s)
    main_host().power_loss()
    main_host().move_clock(2h)
    main_host().start()
    post("grandchild", "cy", "To: all@co\nIn-Reply-To: <child@co>")
    wait(2s)
    expect readers("child") == "" and readers("grandchild") == "" and files_in("queue") == 0
  })
}

test "a hold covers the replies below one that arrived before its parent" {
  with_worker(config(), () => {
    start_storm()
    answer("child", "parent", "ann")
    answer("parent", "oops", "ann")
    answer("grandchild", "child", "all")
    expect readers("child") == "ann" and readers("grandchild") == "" and told("Lunch") == "cy"
  })
}

test "a storm below a message that's late isn't let loose when that arrives" {
  with_worker(config(), () => {
    for n in 0..each(2, 3) { answer("storm{n}", "late", "all") }
    answer("late", "oops", "ann")
    answer("next", each("late", "storm0"), "all")
    expect readers("storm1") == everyone and readers("next") == "" and told("Lunch") == "cy"
  })
}

test "once a late message joins two runaway threads, new replies are held in the upper one" {
  with_worker(config(), () => {
    start_storm()
    for n in 0..2 { answer("storm{n}", "late", "all") }
    answer("above", "oops", "all")
    answer("late", "oops", "ann")
    answer("below", "late", "all")
    listing = brake("held").stdout
    expect listing.lines().size == 3
      and listing.contains("held, 2 waiting")
      and told("Lunch") == "cy"
  })
}

test "replies count toward their thread's limit for an hour" {
  with_worker(config(), () => {
    (pause, reached) = each((59m, ""), (61m, everyone))
    start_storm()
    main_host().move_clock(pause)
    answer("third", "oops", "all")
    expect readers("third") == reached
  })
}

test "a hold covers a reply whose references begin with a message that never came here" {
  with_worker(config(), () => {
    start_storm()
    post("cut", "cy", "To: all@co\nReferences: <private@co> <second@co>")
    wait(2s)
    expect readers("cut") == "" and told("Lunch") == "cy"
  })
}

test "a thread runs away even if each reply's references begin with an unknown message" {
  with_worker(config(), () => {
    post("oops", "ann", "To: all@co")
    wait(2s)
    for n in 0..3 {
      post("r{n}", "cy", "To: all@co\nReferences: <private{n}@co> <oops@co>")
      wait(2s)
    }

    expect readers("r1") == everyone and readers("r2") == ""
  })
}

test "a hold covers a reply that names its thread between two unknown messages" {
  with_worker(config(), () => {
    start_storm()
    post("between", "cy", "To: all@co\nReferences: <private@co> <second@co> <aside@co>")
    wait(2s)
    expect readers("between") == "" and told("Lunch") == "cy"
  })
}

test "a hold covers a reply whose mail program wrote the id carelessly" {
  with_worker(config(), () => {
    start_storm()
    post("careless", "cy", "To: all@co\nIn-Reply-To: {each("oops@co", "<oops@\n co>")}")
    wait(2s)
    expect readers("careless") == "" and told("Lunch") == "cy"
  })
}

test "a hold covers a reply whose id was used before, in another thread" {
  with_worker(config(), () => {
    start_storm()
    answer("same", "news", "ann")
    answer("same", "oops", "all")
    expect readers("same") == "ann" and told("Lunch") == "cy"
  })
}

test "a reply that names only unknown messages, or a message that names none, passes a hold" {
  with_worker(config(), () => {
    _ = hold_two()
    answer("stray", "private", "all")
    post("oops", "cy", "To: all@co")
    expect arrives("stray", everyone)
    expect arrives("oops", "ann ann bo bo cy cy di di ed ed flo flo")
  })
}

test "a storm that's waiting for a slow list delays no other mail" {
  with_worker(config(), () => {
    Peers.slow_address = each("all@co", "sales@co")
    for id in 0..20 { reply_all("storm{id}", "bo") }
    wait(1s)
    post("small", "cy", "To: ann@co\nReferences: <oops@co>")
    post("contract", "cy", "To: legal@co")
    expect becomes_true(
      2s,
      () => readers("small") == "ann" and readers("contract") == "flo gus hal ivy",
    )

    expect becomes_true(1m, () => files_in("queue") + files_in("outbox") == 0)
    expect Peers.letters.count(letter => letter.text.contains("[storm")) == 12
    expect Peers.lookups.count(address => address == "all@co") == 1
  })
}

test "each sender is told once, by whichever address they write from" {
  with_worker(config(), () => {
    start_storm()
    for id, sender in ["ann", "boss", "cy", "cy", "gus", "all", "stranger"] {
      reply_all("r{id}", sender)
    }

    wait(5s)
    expect told("Lunch") == "ann cy gus" and Peers.letters.size == 18 + 3 and files_in("queue") == 0
  })
}

test "whatever fails, a held reply isn't delivered and its sender is told once" {
  with_worker(config(), () => {
    start_storm()
    for id in ["third", "fourth"] { reply_all(id, "cy") }
    simulate(() => wait(1s))
    main_host().power_loss()
    main_host().start()
    expect becomes_true(6m, () => files_in("inbox") + files_in("queue") + files_in("outbox") == 0)
    expect told("Lunch") == "cy" and Peers.letters.size == 18 + 1
  })
}

test "a moderator reads, releases and discards replies, and then reopens the thread" {
  with_worker(config(), () => {
    (thread, third, fourth) = hold_two()
    shown = brake("show {thread} {third}").stdout
    expect shown.contains("[third]") and not shown.contains("gus")

    expect brake("release {thread} {third}") == CommandResult { stdout: "released 1 reply\n" }
    expect arrives("third", "{everyone} gus")
    expect brake("discard {thread} --all") == CommandResult { stdout: "discarded 1 reply\n" }
    for reply in [third, fourth] { expect brake("release {thread} {reply}").exit_code == 1 }
    expect brake("held").stdout == "thread {thread}: held, 0 waiting\n"

    expect brake("reopen {thread}").exit_code == 0 and brake("held").stdout == ""
    reply_all("fifth", "cy")
    expect arrives("fifth", everyone) and readers("fourth") == "hal"
  })
}

test "replies that still wait in a reopened thread are listed, and go singly unless they're combined" {
  with_worker(config(), () => {
    (thread, _, _) = hold_two()
    expect brake("reopen {thread}").stdout == "reopened, with 2 still waiting\n"
    expect brake("held").stdout.starts_with("thread {thread}: open, 2 waiting\n")

    before = Peers.letters.size
    expect brake("release {thread} --all").exit_code == 0
    expect arrives("third", "{everyone} gus") and arrives("fourth", "cy di ed flo hal")
    expect Peers.letters.size == before + 7 + 4
  })
}

test "a moderator's mistakes change nothing" {
  with_worker(config(), () => {
    (thread, third, _) = hold_two()
    expect brake("release {thread}").exit_code == 2
    expect brake("discard {thread} {third} --all").exit_code == 2
    expect brake("show ../queue {third}").exit_code == 2
    expect brake("reopen abc").stderr == "brake: there's no thread abc\n"
    expect brake("show {thread} abc").exit_code == 1
    expect brake("discard {thread} {third} abc").stderr
      == "brake: reply abc isn't waiting in that thread\n"
    expect brake("held").stdout.contains("2 waiting")
    expect run_command("--spool typo held").exit_code == 1
  })
}

test "of several moderators at once, one decides a reply, and a new reply isn't lost" {
  with_worker(config(), () => {
    (thread, third, _) = hold_two()
    reply_all("fifth", "ed")
    commands = ["release", "discard", "release"]
    codes = simulate(
      only: [],
      () => tasks.map(commands, command => brake("{command} {thread} {third}").exit_code),
    )
    expect becomes_true(1m, () => is_idle())
    expect codes.sorted() == [0, 1, 1] and brake("held").stdout.contains("2 waiting")
    expect readers("third") == if codes[1] == 0 { "" } else { "{everyone} gus" }
  })
}

test "whatever fails, a released reply goes out once" {
  with_worker(config(), () => {
    (thread, _, _) = hold_two()
    simulate(() => {
      _ = brake("release {thread} {each("--all", "--all --combine")}")
      wait(1s)
    })

    main_host().power_loss()
    main_host().start()
    expect brake("release {thread} --all").exit_code == 0
    expect becomes_true(6m, () => files_in("releases") + files_in("outbox") == 0)
    expect readers("third") == "{everyone} gus" and readers("fourth") == "cy di ed flo hal"
  })
}

test "a combined message shows each person only the replies that were sent to them" {
  with_worker(config(), () => {
    (thread, _, _) = hold_two()
    before = Peers.letters.size
    expect brake("release {thread} --all --combine").stdout == "released 2 replies\n"
    expect arrives("third", "{everyone} gus") and arrives("fourth", "cy di ed flo hal")

    sent = Peers.letters[before..]
    expect readers_in(sent, "") == "{everyone} gus"
    expect readers_in(sent, "Subject: 2 replies: Lunch") == "cy di ed flo"
    expect sent.all(letter => not letter.text.contains("gus"))
  })
}

// Returns the ids of these letters and of the replies inside them, without their @co.
fn message_ids(letters: [Letter]) -> List<Text> {
  lines = letters.flat_map(letter => letter.text.lines().map(line => copy line))
  ids = lines.filter_map(line => copy (try line.strip_prefix("Message-ID: <")).trim_suffix("@co>"))
  Set.of(ids).keys()
}

test "a hold covers a reply that names only the combined message" {
  with_worker(config(), () => {
    (thread, _, _) = hold_two()
    expect brake("release {thread} --all --combine").exit_code == 0
    expect arrives("fourth", "cy di ed flo hal")
    combined = Peers.letters.filter(letter => letter.text.contains("Subject: 2 replies"))
    answer("again", message_ids(combined)[0], "all")
    expect readers("again") == ""
  })
}

test "whichever letter of a held thread a broad reply answers, it's held in that thread" {
  with_worker(config(), () => {
    (thread, _, _) = hold_two()
    expect brake("release {thread} {each("--all", "--all --combine")}").exit_code == 0
    expect arrives("fourth", "cy di ed flo hal")
    main_host().power_loss()
    main_host().start()

    ids = message_ids(Peers.letters)
    for n, id in ids { answer("again{n}", id, "all") }
    expect readers_of("[again") == ""
    expect brake("held").stdout.starts_with("thread {thread}: held, {ids.size} waiting\n")
  })
}

test "a released reply whose list has been emptied is set aside" {
  with_worker(config(), () => {
    start_storm()
    answer("third", "oops", "legal")
    Peers.lists["legal@co"] = []
    restart()
    expect brake("release {thread_of("oops")} --all").exit_code == 0
    expect becomes_true(5s, () => files_in("releases") == 0) and files_in("rejected") == 1
  })
}

test "whatever becomes of a list, each released reply is either delivered or kept" {
  with_worker(config(), () => {
    (thread, _, _) = hold_two()
    answer("fifth", "oops", "legal")
    answer("sixth", "oops", "all")
    list = each("legal@co", "all@co", "eng@co")
    if each(true, false) { Peers.lists[list] = [] } else { _ = Peers.lists.swap_remove(list) }
    restart()
    expect brake("release {thread} {each("--all", "--all --combine")}").exit_code == 0
    expect becomes_true(5s, () => files_in("releases") + files_in("outbox") == 0)

    kept = names_in("rejected").map(name => read_file("mail/rejected/{name}") else "").join("")
    for id in ["third", "fourth", "fifth", "sixth"] {
      expect kept.contains("[{id}]") == (readers(id) == "")
    }
  })
}

test "a release that's too large for one message makes several" {
  with_worker(config(), () => {
    (thread, _, _) = hold_two()
    for id in ["fifth", "sixth"] {
      post(id, "ed", "To: all@co\nReferences: <oops@co>\nX-Padding: {"x".repeat(100)}")
      wait(1s)
    }

    expect brake("release {thread} --all --combine").exit_code == 0
    expect arrives("fifth", everyone) and arrives("sixth", everyone)
    expect readers_of("Subject: 3 replies") == "cy di ed flo"
    expect readers_of("Subject: 2 replies") == "ann bo"
  })
}

test "each part of a large release is filled before the next is begun" {
  with_worker(config(), () => {
    (thread, _, _) = hold_two()
    expect brake("discard {thread} --all").exit_code == 0
    for n in 0..6 {
      post("big{n}", "ed", "To: eng@co\nReferences: <oops@co>\nX-Padding: {"x".repeat(100)}")
      wait(1s)
    }

    expect brake("release {thread} --all --combine").exit_code == 0
    expect [0, 1, 2, 3, 4, 5].all(n => arrives("big{n}", "cy di ed flo"))
    expect Peers.letters.count(letter => letter.text.contains("Subject: 2 replies")) == 3 * 4
  })
}

fn combined_letters_fit() -> Bool {
  combined = Peers.letters.filter(letter => letter.text.contains("multipart/digest"))
  combined.all(letter => letter.text.size <= max_combined_bytes)
}

test "a combined message is within its size limit as it's delivered" {
  with_worker(config(), () => {
    (thread, _, _) = hold_two()
    for n in 0..8 { reply_all("more{n}", "ed") }
    wait(2s)
    expect brake("release {thread} --all --combine").exit_code == 0
    expect arrives("more7", everyone) and combined_letters_fit()
  })
}

data Shape { subject: u8, blank_lines: u8, is_to_all: Bool }
type Shapes = List<Shape> where it.size <= 6

test "whatever the replies are like, each is released once, and no combined message is too large" (
  shapes: Shapes,
) {
  set_time_limit(120s)
  with_worker(config(), () => {
    (thread, _, _) = hold_two()
    for n, shape in shapes {
      write_file(
        "mail/inbox/shape{n}",
        """
          From: ed@co
          To: {if shape.is_to_all { "all" } else { "legal" }}@co
          Subject: {"s".repeat(shape.subject)}
          Message-ID: <shape{n}@co>
          References: <oops@co>

          [shape{n}]{"\n".repeat(shape.blank_lines)}
          """,
      )
    }

    wait(2s)
    expect brake("release {thread} --all --combine").exit_code == 0
    for n, shape in shapes {
      expect arrives("shape{n}", if shape.is_to_all { everyone } else { "flo gus hal ivy" })
    }

    expect arrives("fourth", "cy di ed flo hal") and combined_letters_fit()
  })
}

test "a thread is forgotten after a week, unless a reply is still waiting" {
  with_worker(config(), () => {
    (thread, third, fourth) = hold_two()
    post("news", "ann", "To: bo@co")
    expect arrives("news", "bo") and brake("discard {thread} {third}").exit_code == 0
    main_host().move_clock(24h * 6)
    wait(11m, jumps: 10)
    expect files_in("threads") == 2 and files_in("links") == 6 and files_in("held/{thread}") == 2

    wait(25h, jumps: 10)
    expect files_in("threads") == 1 and files_in("links") == 6 and files_in("held/{thread}") == 1
    expect brake("release {thread} {fourth}").exit_code == 0
    expect arrives("fourth", "cy di ed flo hal")

    wait(25h, jumps: 10)
    expect files_in("threads") == 0 and files_in("links") == 0 and files_in("held") == 0
  })
}

test "a hold lapses after a quiet week with nothing waiting" {
  with_worker(config(), () => {
    (days, reached) = each((6, ""), (8, everyone))
    (thread, _, _) = hold_two()
    expect brake("discard {thread} --all").exit_code == 0
    main_host().move_clock(24h * days)
    wait(11m, jumps: 10)
    answer("late", "oops", "all")
    expect readers("late") == reached
  })
}

test "a hold that's over a week old still covers a reply that names only its parent" {
  with_worker(config(), () => {
    (thread, third, _) = hold_two()
    main_host().move_clock(24h * 8)
    wait(11m, jumps: 10)
    expect brake("release {thread} {third}").exit_code == 0 and arrives("third", "{everyone} gus")
    answer("late", each("third", "second"), "all")
    expect readers("late") == "" and brake("held").stdout.contains("2 waiting")
  })
}

test "a hold that's over a week old still covers the replies below one that came before its parent" {
  with_worker(config(), () => {
    _ = hold_two()
    answer("child", "parent", "ann")
    answer("parent", "oops", "ann")
    main_host().move_clock(24h * 8)
    wait(11m, jumps: 10)
    answer("late", "child", "all")
    expect readers("late") == "" and brake("held").stdout.contains("3 waiting")
  })
}

test "the commands answer as they should when no worker has run" {
  news = "From: ann@co\nTo: all@co\nMessage-ID: <news@co>\n\nHello.\n"
  rest = "Subject: Re: Lunch\nMessage-ID: <r4@co>\nReferences: <oops@co>\n\nPlease remove me.\n"
  without_worker(() => {
    write_file("mail/held/.keep", "")
    write_file("mail/inbox/news", news)
    expect brake("held") == CommandResult {}

    write_file("mail/held/abc/def", "From: cy@co\nTo: all@co\nBcc: gus@co,\n hal@co\n{rest}")
    expect brake("show abc def") == CommandResult { stdout: "From: cy@co\nTo: all@co\n{rest}" }

    write_file("mail/threads/.keep", "")
    refused = brake("release abc --all --combine")
    expect refused.exit_code == 1 and refused.stdout == "" and refused.stderr.contains("thread")

    write_file(
      "config.json",
      `{"directory": "https://directory.example.com", "servers": {"east": "https://east.example.com"}}`,
    )
    started = brake("run config.json")
    expect started.exit_code == 2 and started.stdout == "" and started.stderr.contains("moderator")
  })
}

test "a held reply is shown without the fields that could name a hidden recipient" {
  from = "From: cy@co\nTo: all@co\n"
  rest = "Subject: Re: Lunch\nMessage-ID: <r4@co>\nReferences: <oops@co>\n\nPlease remove me.\n"
  date = "Sat, 9 Jan 2027 09:00:00 +0000\n"
  without_worker(() => {
    above = "Delivered-To: gus@co\nX-Original-To: gus@co\n"
    below = "Envelope-To: gus@co\nApparently-To: gus@co\n"
    expect shown("{above}{from}Bcc: gus@co\n{below}{rest}") == from + rest

    third = "Received: from c by d; Sat, 9 Jan 2027 09:00:02 +0000\n"
    second = "Received: from b by c\n\tfor <Gus@CO>;\n Sat, 9 Jan 2027 09:00:01 +0000\n"
    first = "Received: from a by b\n for <all@co>; {date}"
    expect shown("{third}{second}{first}{from}Bcc: gus@co\n{rest}") == third + first + from + rest

    kept = "Received: from a by b for <gus@co>; {date}{from}{rest}Delivered-To: in the body\n"
    expect shown("DELIVERED-TO: all@co\nenvelope-to: all@co,\n sales@co\n{kept}") == kept

    for_hal = "received: from a by b for hal@co; {date}"
    bcc = "Bcc: gus@co\nbcc: \"Lee, Hal\" <HAL@co>\n"
    expect shown("{for_hal}Received-SPF: pass\n{from}{bcc}{rest}".replace("\n", "\r\n"))
      == "Received-SPF: pass\n{from}{rest}"

    for_cy = "Received: from a by b for <cy@co>; {date}"
    expect shown("Return-Path: <cy@co>\n{for_cy}{from}Bcc: cy@co\n{rest}")
      == "Return-Path: <cy@co>\n{from}{rest}"

    for_all = "Received: from a by b for <all@co>; {date}"
    expect shown("{for_all}{from}Bcc:\n{rest}") == for_all + from + rest
  })
}

// Returns what `show --words` prints for a held reply whose file ends like this.
fn shown_words(rest: Str, line_end: Str = "\n") -> Text {
  start =
    "From: cy@co\nTo: all@co\nSubject: Re: Lunch\nMessage-ID: <r4@co>\nReferences: <oops@co>\n"
  shown("{start}{rest}".replace("\n", line_end), "--words")
}

test "a held reply's own words are shown as one line that's safe for a terminal" {
  without_worker(() => {
    body = "  Please remove\nme.\u{1b}[31m\n--\nThanks\n\n-----Original Message-----\nWhose mug?\n"
    expect shown_words("Bcc: gus@co\n\n{body}") == "Please remove me.\u{fffd}[31m -- Thanks\n"

    encoded = """
      Content-Type: text/plain; charset=utf-8
      Content-Transfer-Encoding: base64

      Wm/DqyBzYXlzCWl0J3MgaGVycy4NCg0KT24gU2F0LCA5IEphbiAyMDI3LCBCbyA8Ym9AY28+IHdy
      b3RlOg0KPiBQbGVhc2UgcmVtb3ZlIG1lLg0KPj4gV2hvc2UgbXVnPw0KDQpOb3QgICB5b3Vycywg
      Qm8uDQotLSANCkN5LCBTYWxlcw0K

      """
    expect shown_words(encoded, "\r\n") == "Zoë says it's hers. Not yours, Bo.\n"
    expect brake("show abc fed --words").exit_code == 1
  })
}

test "a reply's words come from its first plain part that isn't attached or enclosed" {
  without_worker(() => {
    nested = """
      MIME-Version: 1.0
      Content-Type: multipart/mixed;
       boundary="outer 1"

      This is a preamble.
      --outer 1
      Content-Type: Multipart/Alternative; boundary=inner

      --inner
      Content-Type: text/html

      <p>Not this</p>
      --inner
      Content-Type: TEXT/PLAIN; charset="ISO-8859-1"
      Content-Transfer-Encoding: Quoted-Printable

      It=92s Ren=E9e=92s mug, on the sec=
      ond floor.

      From: Bo <bo@co>
      Sent: Saturday

      Please remove me.
      --inner--
      --outer 1
      Content-Type: text/plain

      Nor this
      --outer 1--

      """
    expect shown_words(nested) == "It’s Renée’s mug, on the second floor.\n"

    attached = """
      Content-Type: multipart/mixed; boundary=b

      --b
      Content-Type: text/html

      <p>See these</p>
      --b
      Content-Type: text/plain
      Content-Disposition: attachment; filename="a.txt"

      Please remove me.
      --b
      Content-Type: message/rfc822

      From: bo@co
      Content-Type: text/plain

      Unsubscribe
      --b--

      """
    expect shown_words(attached) == "\n"
  })
}
