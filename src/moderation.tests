// These tests run the real main while a moderator deals with a storm. all@co has 100 people, and
// every broad reply is held.
import server/scenarios { CommandResult, Peers, main_host, run_command, wait, write_file }
import ./company { Company }
import ./ledger
import ./main

with scenarios, Peers = Company {}

fn names(prefix: Str, count: Size) -> List<Text> { List.filled_by(count, n => "{prefix}{n}") }

fn addresses(prefix: Str, count: Size) -> List<Text> {
  names(prefix, count).map(name => "{name}@co")
}

fn with_worker(scene: fn()) {
  config = company.config_text().replace(`"max_deliveries": 10`, `"max_deliveries": 0`)
  scenarios.run(main.main, autostart: false, files: [("config.json", config)], () => {
    Peers.lists["all@co"] = addresses("p", 100)
    main_host().start_service("--spool mail run config.json")
    wait(1s)
    scene()
  })
}

const lunch = "Subject: Re: Lunch"
const automatic = "{lunch}\nAuto-Submitted: auto-replied"

fn reply_file(id: Str, from: Str, fields: Str, body: Str) -> Text {
  "From: {from}@co\nTo: all@co\nMessage-ID: <{id}@co>\nReferences: <oops@co>\n{fields}\n\n{body}\n"
}

// Posts a reply to everyone, and lets the worker sort it.
fn reply(id: Str, from: Str, fields: Str = lunch, body: Str = "Hello") {
  write_file("mail/inbox/{id}", reply_file(id, from, fields, body))
  wait(1s)
}

fn readers(text: Str) -> Text { company.readers(Peers.letters, text) }
fn told() -> Text { readers("Subject: Held for a moderator") }

test "an automatic reply gets no explanation, and doesn't use up its sender's one" {
  with_worker(() => {
    reply("away", "ann", automatic)
    expect told() == "" and readers("Hello") == ""

    reply("mine", "ann", "{lunch}\nAuto-Submitted: No (written by hand)")
    reply("again", "ann")
    expect told() == "ann" and readers("In-Reply-To: <mine@co>") == "ann"
  })
}

fn brake(arguments: Str) -> CommandResult { run_command("--spool mail {arguments}") }

// Runs a command on the storm's thread, and returns what it prints.
fn moderate(command: Str, options: Str = "") -> Text {
  done = brake("{command} {thread()} {options}")
  expect done.exit_code == 0 and done.stderr == ""
  done.stdout
}

fn thread() -> Text { ledger.fingerprint("oops@co") }

// Returns each listed reply's sender, followed by the line under it.
fn listed(options: Str = "") -> List<Text> {
  listing = moderate("held", options)
  listing.lines()[1..].chunks(2).map(pair => "{pair[0].words().list()[2]}{pair[1]}")
}

fn hold_five() {
  reply("a", "ann", automatic, "Away until Monday")
  reply("b", "bo", lunch, "Please REMOVE\nme")
  reply("c", "cy", "{lunch}\nContent-Transfer-Encoding: base64", "VW5zdWJzY3JpYmU=")
  reply("d", "di", lunch, "It's mine\n> remove me")
  reply("e", "ed", "Subject: Remove me\nBcc: gus@co", "Second floor")
}

test "one thread's listing is its lines from held, with each reply's words under it" {
  with_worker(() => {
    hold_five()
    plain = brake("held").stdout
    write_file("mail/inbox/other", reply_file("o", "flo", lunch, "Hi").replace("oops", "other"))
    wait(1s)

    expect moderate("held").lines().filter(line => not line.starts_with("    ")) == plain.lines()
    expect listed() == [
      "ann@co    [auto] Away until Monday",
      "bo@co    Please REMOVE me",
      "cy@co    Unsubscribe",
      "di@co    It's mine",
      "ed@co    Second floor",
    ]

    _ = moderate("discard", "--all")
    _ = moderate("reopen")
    expect moderate("held") == "thread {thread()}: open, 0 waiting\n"
  })
}

test "a listing has the first 72 characters of the words, made safe for a terminal" {
  with_worker(() => {
    reply("long", "ann", lunch, "{"é".repeat(80)} mug")
    reply("red", "bo", automatic, "\u{1b}[31m{"x".repeat(80)}")
    reply("html", "cy", "Content-Type: text/html")
    expect listed()
      == ["ann@co    {"é".repeat(72)}", "bo@co    [auto] \u{fffd}[31m{"x".repeat(67)}", "cy@co    "]
  })
}

test "a filtered listing has just the replies that it chooses, but counts all that are waiting" {
  with_worker(() => {
    hold_five()
    pleas = `--saying "remove  me" --saying unsubscribe`
    expect moderate("held", pleas).starts_with("thread {thread()}: held, 5 waiting\n")
    expect listed(pleas) == ["bo@co    Please REMOVE me", "cy@co    Unsubscribe"]
    expect listed("--automatic") == ["ann@co    [auto] Away until Monday"]
    expect listed("--from CY@co {pleas}") == ["cy@co    Unsubscribe"]
    expect moderate("held", "--saying gus@co") == "thread {thread()}: held, 5 waiting\n"
  })
}

test "a filter goes by the sender that's listed, and by all of the words" {
  with_worker(() => {
    reply("long", "boss", lunch, "{"é".repeat(80)} mug -x")
    for options in ["--saying mug", "--saying -x", "--from ann@co"] {
      expect listed(options) == ["ann@co    {"é".repeat(72)}"]
    }

    for options in ["--from boss@co", "--from ann", "--from ''"] {
      expect listed(options).is_empty()
    }
  })
}

fn with_empty_spool(scene: fn()) {
  scenarios.run(main.main, autostart: false, () => {
    for folder in ["threads", "held"] { write_file("mail/{folder}/.keep", "") }
    scene()
  })
}

test "a thread that isn't known exits with 1" {
  with_empty_spool(() => {
    expect brake("held abc")
      == CommandResult { exit_code: 1, stderr: "brake: there's no thread abc\n" }
  })
}

test "a filter that has no thread or a blank text exits with 2" {
  with_empty_spool(() => {
    for command in [
      "held --automatic",
      "held --from ''",
      "held --saying mug",
      "held abc --saying ' \t'",
    ] {
      expect brake(command).exit_code == 2 and brake(command).stdout == ""
    }
  })
}
