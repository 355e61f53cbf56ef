const everyone =
  `{"type":"list","lists":["All@Co"],"people":[{"address":"Ann@Co","server":"east"}]}`

with Answers = Cache.new()

fn directory() -> Directory { Directory.new(web.site("https://directory.example")) }

fn expand(address: Address) -> Text { directory().expand([address]).audience.keys().join(" ") }

test "an answer is used for five minutes"
    with web.Http = web.FakeHttp {
      replies: [web.reply(200, everyone), web.reply(200, `{"type":"unknown"}`)],
    } {
  expect expand("all@co") == "ann@co"
  _ = tasks.sleep(4m)
  expect expand("all@co") == "ann@co"
  _ = tasks.sleep(61s)
  expect expand("all@co") == ""
}

test "a failed lookup isn't taken for an unknown address, and is asked again" {
  bad = each(web.reply(404), web.reply(200, "\{\}"))
  with web.Http = web.FakeHttp { replies: [bad, web.reply(200, everyone)] } {
    expect expand("all@co") fails _
    expect expand("all@co") == "ann@co"
  }
}

test "a malformed member doesn't stop the rest of its list" {
  list = everyone.replace(`"people":[`, `"people":[{"address":"bo","server":"east"},`)
  with web.Http = web.FakeHttp { replies: [web.reply(200, list)] } {
    expect expand("all@co") == "ann@co"
  }
}

test "a task doesn't repeat a question that another is asking" {
  var cache = Cache.new()
  now = Clock.monotonic()
  expect cache.plan(Set.of(["all@co"]), now) is :ask(_)
  expect cache.plan(Set.of(["bo@co", "all@co"]), now) is :wait
  expect cache.plan(Set.of(["bo@co"]), now) is :ask(_)
  cache.give_up("all@co")
  expect cache.plan(Set.of(["all@co"]), now) is :ask(_)
}

test "a quick expansion gives up on a large list, and asks nothing more" {
  nested = `{"type":"list","lists":["a@co","b@co","c@co"]}`
  with web.Http = web.FakeHttp { replies: [web.reply(200, nested), web.reply(200, everyone)] } {
    expect directory().expand_quickly(["x@co", "y@co", "z@co"], 2) is :too_large
    expect directory().expand_quickly(["lists@co"], 2) is :too_large
    expect directory().expand_quickly(["bo@co", "lists@co"], 2) is :too_large
    expect directory().expand_quickly(["all@co"], 2) is :whole(found) and found.audience.size == 1
  }
}
