fn listed(value: Str) -> Text { parse_list(value)?.join(" ") else "malformed" }

test "display names, comments and groups are left out" {
  expect listed("") == ""
  expect listed("Ann@Co, Bo Li <bo@co>,, cy@co (Cy (the \\) one))") == "ann@co bo@co cy@co"
  expect listed(`"Lee, Ann <boss@co>" <ann@co>, "a \" b" <bo@co>`) == "ann@co bo@co"
  expect listed("Team: ann@co, <bo@co>;, cy@co") == "ann@co bo@co cy@co"
  expect listed("undisclosed-recipients:;") == ""
  expect listed(`"odd, one"@co, Zoë <zoë@co>`) == `"odd, one"@co zoë@co`
}

test "a list with a malformed address is refused whole" {
  bad = each("bo", "@co", "bo@", "bo@co cy@co", "<bo@co", "<bo@co> <cy@co>", `"bo@co`, "bo@co (")
  expect listed("ann@co, {bad}") == "malformed"
}

test "an address may have up to 254 bytes" {
  expect parse("a".repeat(251) + "@co") is not none
  expect parse("a".repeat(252) + "@co") is none
}

test "no display name can add a recipient" (name: Text) {
  quoted = name.replace("\\", "\\\\").replace("\"", "\\\"")
  expect listed("\"{quoted}\" <ann@co>") == "ann@co"
}
