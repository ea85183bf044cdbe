import ./parser

// Returns the passages on the grouped trail to the topic that's named "goal".
fn trail(text: Str) -> List<Size> {
  script = parser.parse(text).script
  progress = rounds.play(script)
  topic = script.topics.find_where(each => each.name == "goal") else panic("there is no goal")
  by_round = trails.trail_to(script, progress, :learn(topic)) else panic("it can't be learned")
  grouped(script, progress, by_round).map(step => step.passage)
}

test "the opening scene is a trail by itself" { expect trail("[goal]") == [0] }

test "characters go in the order of their last steps" {
  expect trail("[a]\n> X: a\n[b]\n> Y: a\n[c]\n> x: b + c\n[goal]") == [0, 2, 1, 3]
}

test "a trail comes back to a character, if someone in between needs what they teach" {
  expect trail("[a]\n> X: a\n[b]\n> Y: b\n[c]\n> X: c\n[goal]") == [0, 1, 2, 3]
}

test "a meeting can teach it or need it too" {
  expect trail(">> X\n[a]\n>> Y: a\n[b]\n> X: b\n[goal]") == [0, 1, 2, 3]
}

test "a trail that comes back is still grouped everywhere else" {
  text = "[a]\n>> X\n>> Y\n> X: a\n[b]\n> Y: b\n[c]\n> X: c\n[goal]"
  expect trail(text) == [0, 1, 3, 2, 4, 5]
}

test "a step waits for its character, if the step that needs it has waited longer" {
  text = "[a]\n> X: a\n[b]\n> Y: b\n[c]\n> X: b\n[d]\n> Y: c + d\n[goal]"
  expect trail(text) == [0, 1, 3, 2, 4]
}

test "characters keep the order of their last steps, even where that means coming back" {
  text = "[a]\n> X: a\n[b]\n> Y: b\n[c]\n> X: b\n[d]\n> Z: c + d\n[goal]"
  expect trail(text) == [0, 1, 2, 3, 4]
}
