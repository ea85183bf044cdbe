import ./parser

fn refused(text: Str) -> List<(Int, LineFault)> {
  _ = parser.parse(text) catch bad { return bad.lines.map(each => (each.line, each.fault)) }
  []
}

test "a lost heading's names may come later, from a meeting or from a hidden topic" {
  expect refused("X: a + b\n>> x\n[eso|A]\n> Y: b") == [(1, :lost_heading)]
}

test "a wording or a broken highlight is no topic for a lost heading" {
  expect refused("X: a\n> X: b\n" + each("[a|b]", "[a", "# [a]")).is_empty()
}

test "dialogue that would be a malformed heading stays dialogue" {
  expect refused(">> X: a\n" + each("X", "Hola.>> X", "X:", "X: a +", "X: [a]", ": a")).is_empty()
}

test "only what follows the last unescaped > counts" {
  expect refused("> X: a\n" + each("X: a > b", "# b > X: a", "\\\u{200b}> X: a")).is_empty()
  expect refused("> X: a \\> b\nHola.> X: a \\> b") == [(2, :lost_heading)]
}

test "a lost heading is named along with the malformed ones, which name nobody" {
  expect refused("X: a\n> Y:\n> X: a\nY: a\nX: a")
    == [(1, :lost_heading), (2, :blank_topic), (5, :lost_heading)]
}
