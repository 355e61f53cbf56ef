// These tests run the real main while a moderator deals with a storm. all@co has 100 people, and
// every broad reply is held.
import server/scenarios { Peers, main_host, wait, write_file }
import ./company { Company }
import ./main

with scenarios, Peers = Company {}

fn names(prefix: Str, count: Size) -> List<Text> { List.filled_by(count, n => "{prefix}{n}") }

fn addresses(prefix: Str, count: Size) -> List<Text> {
  names(prefix, count).map(name => "{name}@co")
}

fn with_worker(scene: fn()) {
  config = company.config_text().replace(`"max_deliveries": 10`, `"max_deliveries": 0`)
  scenarios.run(main.main, autostart: false, files: [("config.json", config)], () => {
    Peers.lists["all@co"] = addresses("p", 100)
    main_host().start_service("--spool mail run config.json")
    wait(1s)
    scene()
  })
}

const lunch = "Subject: Re: Lunch"
const automatic = "{lunch}\nAuto-Submitted: auto-replied"

fn reply_file(id: Str, from: Str, fields: Str, body: Str) -> Text {
  "From: {from}@co\nTo: all@co\nMessage-ID: <{id}@co>\nReferences: <oops@co>\n{fields}\n\n{body}\n"
}

// Posts a reply to everyone, and lets the worker sort it.
fn reply(id: Str, from: Str, fields: Str = lunch, body: Str = "Hello") {
  write_file("mail/inbox/{id}", reply_file(id, from, fields, body))
  wait(1s)
}

fn readers(text: Str) -> Text { company.readers(Peers.letters, text) }
fn told() -> Text { readers("Subject: Held for a moderator") }

test "an automatic reply gets no explanation, and doesn't use up its sender's one" {
  with_worker(() => {
    reply("away", "ann", automatic)
    expect told() == "" and readers("Hello") == ""

    reply("mine", "ann", "{lunch}\nAuto-Submitted: No (written by hand)")
    reply("again", "ann")
    expect told() == "ann" and readers("In-Reply-To: <mine@co>") == "ann"
  })
}
