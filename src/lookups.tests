test "a task doesn't repeat a question that another is asking" {
  var lookups = Lookups.new()
  now = Clock.monotonic()
  for _ in 0..2 { lookups.ask(["all@co"], Rank { size: 1 }, now) }
  expect lookups.next_question() == "all@co"
  lookups.ask(["all@co"], Rank { size: 1 }, now)
  expect lookups.next_question() is none
  expect lookups.plan(Set.of(["bo@co", "all@co"]), now) == :ask(["all@co"])
  expect lookups.plan(Set.of(["bo@co"]), now) == :ask(["bo@co"])
  lookups.postpone("all@co", now, 100)
  lookups.ask(["all@co"], Rank { size: 1 }, now)
  expect lookups.next_question() is none and lookups.end_cooldowns(now + 1s) == ["all@co"]
  lookups.ask(["all@co"], Rank { size: 1 }, now)
  expect lookups.next_question() == "all@co"
}
