test "only a name's letters and digits count, in any script and any case" {
  expect name_key(" Bo’s-Machining, No. 2™") == "bosmachiningno2"
  expect name_key("ЗАВОД 7") == name_key("завод7") and name_key("Завод") != name_key("Заря")
  expect name_key("GROSS") == name_key("Groß")
  expect name_key("***") == name_key("🔥")
}

test "an accent counts, however it was typed" {
  expect name_key("Caf\u{e9}") == name_key("CAFE\u{301}")
  expect name_key("Caf\u{e9}") != name_key("Cafe")
}

test "nothing invisible makes a name differ" {
  unseen = each("\u{ad}", "\u{200b}", "\u{202e}", "\u{3164}", "\u{fe0f}")
  expect name_key("bo{unseen} Co") == name_key("bo Co")
}
