import ./lookups { Lookups }

const everyone =
  `{"type":"list","lists":["All@Co"],"people":[{"address":"Ann@Co","server":"east"}]}`

with SharedLookups = Lookups.new()

fn directory() -> Directory { Directory.new(web.site("https://directory.example")) }

// Calls `job` until it has the answers that it needs, as the lanes do.
fn with_answers(job: fn(edit Search) fails Unanswered | error.Error) {
  var search = Search.new()
  loop {
    return job(edit search) catch Unanswered { addresses } {
      for address in addresses {
        match directory().answer(address) {
          :answered(answer) => search.learn(answer)
          :failed(_, e) => fail e
        }
      }

      continue
    }
  }
}

fn audience_of(address: Address) -> Text {
  var audience = ""
  with_answers((edit search) => {
    audience = expand(edit search, [address]).audience.keys().join(" ")
  })

  audience
}

test "an answer is used for five minutes"
    with web.Http = web.FakeHttp {
      replies: [web.reply(200, everyone), web.reply(200, `{"type":"unknown"}`)],
    } {
  expect audience_of("all@co") == "ann@co"
  _ = tasks.sleep(4m)
  expect audience_of("all@co") == "ann@co"
  _ = tasks.sleep(61s)
  expect audience_of("all@co") == ""
}

const unreadable: List<Text> = [
  "\{\}",
  "",
  "null",
  "<html>",
  `{"type":null}`,
  `{"type":"group"}`,
  `{"type":"list","people":[null`,
  `{"type":"list","people":"ann@co"}`,
]

test "a failed lookup isn't taken for an unknown address, and is asked again" {
  bad = each(web.reply(404), web.reply(200, each(unreadable)))
  with web.Http = web.FakeHttp { replies: [bad, web.reply(200, everyone)] } {
    expect audience_of("all@co") fails _
    expect audience_of("all@co") == "ann@co"
  }
}

test "a malformed member doesn't stop the rest of its list" {
  list = everyone.replace(`"people":[`, `"people":[{"address":"bo","server":"east"},`)
  with web.Http = web.FakeHttp { replies: [web.reply(200, list)] } {
    expect audience_of("all@co") == "ann@co"
  }
}

// What may stand where the directory should have given a text.
table Value | written: Str {
  sound     | `"TEXT"`
  missing   | ""
  null      | "null"
  number    | "7"
  object    | `{"name":"TEXT"}`
}

fn Value.with_text(self, text: Str) -> Text { @written.replace("TEXT", text) }

// A person's entry, or a value that's in the place of one.
type Member = entry(address: Value, server: Value) | other(Value)

fn person_fields(name: Str, address: Value, server: Value) -> List<Text> {
  var fields = List<Text>()
  if address is not :missing { fields.push(`"address":` + address.with_text(name)) }
  if server is not :missing { fields.push(`"server":` + server.with_text("east")) }
  fields
}

fn entry_for(answer: Str) -> Entry {
  with web.Http = web.FakeHttp { replies: [web.reply(200, answer)] } {
    directory().request("some@co")
  }
}

test "however a list's entries are damaged, it has just the sound ones" (
  members: List<Member>,
  nested: List<Value>,
) {
  var people = List<Text>(), lists = List<Text>(), sound = Members { people: [], lists: [] }
  for n, member in members {
    match member {
      :entry(address, server) =>
        people.push("\{{person_fields("p{n}@co", address, server).join(",")}\}")
      :other(value) => if value is not :missing { people.push(value.with_text("p{n}@co")) }
    }

    if member is :entry(:sound, :sound) {
      sound.people.push(Person { address: "p{n}@co", server: "east" })
    }
  }

  for n, value in nested {
    if value is not :missing { lists.push(value.with_text("t{n}@co")) }
    if value is :sound { sound.lists.push("t{n}@co") }
  }

  answer = `{"type":"list","people":[` + people.join(",") + `],"lists":[` + lists.join(",") + "]\}"
  expect entry_for(answer) == :list(sound)
}

test "however a person's own answer is damaged, they're unknown" {
  (address, server) = (each(Value.all), each(Value.all))
  fields = person_fields("ann@co", address, server) + [`"type":"person"`]
  is_sound = address is :sound and server is :sound
  expect entry_for("\{{fields.join(",")}\}")
    == if is_sound { :person(Person { address: "ann@co", server: "east" }) } else { :unknown }
}

test "a search that has found enough asks nothing more" {
  nested = everyone.replace("All@Co", "sales@co")
  with web.Http = web.FakeHttp { replies: [web.reply(200, nested)] } {
    with_answers((edit search) => {
      search.add(["all@co"])
      gather_until(edit search, so_far => so_far.reaches_more_than(0))
      expect search.pending.keys() == ["sales@co"]
    })

    with_answers((edit search) => { expect look_up(edit search, "all@co").value is :list(_) })
  }
}
