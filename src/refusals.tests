import ./parser

fn refused(text: Str) -> List<(Int, LineFault)> {
  _ = parser.parse(text) catch bad { return bad.lines.map(each => (each.line, each.fault)) }
  []
}

test "a lost heading's names may come later, from a meeting or from a hidden topic" {
  expect refused("X: a + b\n>> x\n[eso|A]\n> Y: b") == [(1, :lost_heading)]
}

test "a wording or a broken highlight is no topic for a lost heading" {
  expect refused("X: a\n> X: b\n" + each("[a|b]", "[a", "# [a]")).is_empty()
}

test "dialogue that would be a malformed heading stays dialogue" {
  expect refused(">> X: a\n" + each("X", "Hola.>> X", "X:", "X: a +", "X: [a]", ": a")).is_empty()
}

test "only what follows the last unescaped > counts" {
  expect refused("> X: a\n" + each("X: a > b", "# b > X: a", "\\\u{200b}> X: a")).is_empty()
  expect refused("> X: a \\> b\nHola.> X: a \\> b") == [(2, :lost_heading)]
}

test "a lost heading is named along with the malformed ones, which name nobody" {
  expect refused("X: a\n> Y:\n> X: a\nY: a\nX: a")
    == [(1, :lost_heading), (2, :blank_topic), (5, :lost_heading)]
}

test "a line with a note still has its highlights, and is named once" {
  expect refused("> X: b\nX: a\n[a] # [c]\n# [c] # [c]\n[c] # [c] > X: a\n> X: a # b")
    == [(2, :lost_heading), (3, :mark_in_note), (5, :lost_heading)]
}

table Scrap | text: Str {
  note      | " #"
  hash      | "#"
  space     | "\u{a0}"
  backslash | "\\"
  open      | "["
  highlight | "[a]"
  digit     | "7"
  numeral   | "\u{667}"
  unseen    | "\u{200b}"
}

// Tries every # against every [. An invisible character only counts between a \ and a bracket.
fn has_bracket_in_note(line: Str) -> Bool {
  chars = line.char_list()
  for open, char in chars {
    if char != '[' or chars[open - 1] == '\\' { continue }
    seen = chars[..=open].filter(each => each != '\u{200b}')
    for at in 1..seen.size {
      if seen[at] == '#' and seen[at - 1].is_space() and seen[at + 1] is not '0'..='9' {
        return true
      }
    }
  }

  false
}

fn check_note(scraps: [Scrap]) {
  line = "Hola." + scraps.map(scrap => scrap.text).join("")
  expect refused(line) == if has_bracket_in_note(line) { [(1, :mark_in_note)] } else { [] }
}

test "every short line is refused just if it has a [ in a note" {
  var scraps = List<Scrap>()
  for _ in 0..each(0..=4) { scraps.push(each(Scrap.all)) }
  check_note(scraps)
}

test "any line is refused just if it has a [ in a note" (scraps: List<Scrap>) { check_note(scraps) }
