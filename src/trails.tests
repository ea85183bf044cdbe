import ./parser

// Returns the passages on the trail to the topic with this name.
fn trail(text: Str, name: Str) -> List<Size>? {
  parsed = parser.parse(text)
  topic = parsed.script.topics.find_where(each => each.name == name) else panic("no such topic")
  steps = try trail_to(parsed.script, rounds.play(parsed.script), :learn(topic))
  steps.map(step => step.passage)
}

test "a topic from the opening scene takes one step" { expect trail("[a]", "a") == [0] }

test "branches are merged, with no step twice and no detour" {
  text = "[a]\n> W: c + d\n[goal]\n> X: b\n[d]\n> Y: b\n[c]\n> Z: a\n[b]\n> Detour: a\n[e]"
  expect trail(text, "goal") == [0, 4, 2, 3, 1]
}

test "a trail takes the route with the fewest rounds" {
  expect trail("[a]\n> X: a\n[b]\n> Y: b\n[goal]\n> Z: a\n[goal]", "goal") == [0, 3]
}

test "a topic that can't be learned has no trail" {
  expect trail("[a]\n> X: b\n[c]", each("b", "c")) is none
}

test "a trail starts with the opening scene, even if it has no use for it" {
  expect trail(">> X\n[goal]", "goal") == [0, 1]
}

test "a trail has the earliest meeting of each character that it asks, and what leads to it" {
  text = "[a]\n>> Y: c\n> Y: a\n[goal]\n>> Y: b\n>> y: b\n>> X\n[b]\n> X: a\n[c]\n>> Detour"
  expect trail(text, "goal") == [0, 5, 3, 2]
}

test "a topic from a later meeting doesn't bring in the first one, unless a reply does" {
  text = "[a]\n>> X\n>> X: a\n[b]\n> X: b\n[c]"
  expect trail(text, "b") == [0, 2]
  expect trail(text, "c") == [0, 1, 2, 3]
}
