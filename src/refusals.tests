import random
import ./games { Game, Scene }
import ./parser { parse }

// Returns the lines that get the script refused, if any do.
fn refused(input: [u8]) -> List<(Int, LineFault)> {
  _ = parse(input) catch bad { return bad.lines.map(each => (each.line, each.fault)) }
  []
}

test "every bad line is refused at once" {
  latin_1: List<u8> = ['a', 0xf1, 'o']
  input = concat(["> Rosa faro\n> : faro\n> Rosa:\n> Rosa: a +\n> Rosa: [a]\n", latin_1])
  expect refused(input) == [
    (1, :no_colon),
    (2, :no_character),
    (3, :blank_topic),
    (4, :blank_topic),
    (5, :mark_in_heading),
    (6, :not_utf8),
  ]
}

test "lines that end with CR alone are refused, and not read as one" {
  text = each("[a]\r> X: never\r[b]", "[a\rb]", "# nota\r> X: a\n[b]", "> X: a\r> Y: b")
  expect refused(text) == [(1, :lone_return)]
}

test "a heading after a line separator isn't read as dialogue" {
  expect refused("[a]\u{2028}> X: never\n[b]") == [(1, :other_break)]
}

test "a heading isn't read as dialogue after a joined file that had no last line break" {
  expect refused("\u{feff}[a] Adiós." + "\u{feff}> X: never\r\n[b]") == [(1, :joined)]
}

// Unicode's other mandatory line breaks, and the start of a joined file.
const seams: List<Text> = ["\r", "\u{b}", "\u{c}", "\u{85}", "\u{2028}", "\u{2029}", "\u{feff}"]

test "two lines of a game that meet at any seam but LF are never read as one" (seed: u64) {
  lines = Game(seed, with_meetings: each(false, true)).text.trim_prefix("\u{feff}").lines()
  for at in 1..lines.size {
    seam = seams[(Int(seed % 7) + at) % seams.size]
    text = lines[..at].join("\n") + seam + lines[at..].join("\n")
    if lines[at - 1].is_blank() or lines[at].is_blank() {
      expect refused(text).is_empty()
      expect parse(text).script.passages.size == parse(lines.join("\n")).script.passages.size
    } else {
      expect refused(text).map(each => each.0) == [at]
    }
  }
}

test "a lost heading's names may come later, from a meeting or from a hidden topic" {
  expect refused("X: a + b\n>> x\n[eso|A]\n> Y: b") == [(1, :lost_heading)]
}

test "a wording or a broken highlight is no topic for a lost heading" {
  expect refused("X: a\n> X: b\n" + each("[a|b]", "[a", "# [a]")).is_empty()
}

test "dialogue that would be a malformed heading stays dialogue" {
  expect refused(">> X: a\n" + each("X", "Hola.>> X", "X:", "X: a +", "X: [a]", ": a")).is_empty()
}

test "only what follows the last unescaped > counts" {
  expect refused("> X: a\n" + each("X: a > b", "# b > X: a", "\\\u{200b}> X: a")).is_empty()
  expect refused("> X: a \\> b\nHola.> X: a \\> b") == [(2, :lost_heading)]
}

test "a lost heading is named along with the malformed ones, which name nobody" {
  expect refused("X: a\n> Y:\n> X: a\nY: a\nX: a")
    == [(1, :lost_heading), (2, :blank_topic), (5, :lost_heading)]
}

// What stands before and after a heading's character and topics, once it's a line of dialogue.
table Loss      | before: Str        | after: Str | reads_as_heading: Bool {
  dropped       | ""                 | ""         | true
  joined        | "Hola.>"           | ""         | true
  after_others  | `Ojo: \> a > b.>>` | "\u{200b}" | true
  escaped       | `\>`               | ""         | false
  escaped_later | `a > b \>`         | ""         | false
  sentence      | ""                 | "."        | false
  more_topics   | ""                 | " + otro"  | false
  stranger      | "Otra "            | ""         | false
}

test "headings that become dialogue are refused just if the script knows their names" (seed: u64) {
  game = Game(seed, with_meetings: each(false, true))
  var rng = random.new(seed), lines = game.text.lines().map(line => "{line}")
  var intact = List<Scene>(), suspects = List<Scene>()
  for scene in game.scenes[1..] {
    if rng.chance(0.6) {
      intact.push(scene)
      continue
    }

    loss = Loss.all[rng.below(Loss.all.size)]
    (_, some(names)) = lines[scene.line - 1].cut_last('>') else panic("this is a heading")
    lines[scene.line - 1] = "{loss.before}{names}{loss.after}"
    if loss.reads_as_heading and not scene.needs.is_empty() { suspects.push(scene) }
  }

  topics = game.scenes.flat_map(scene => scene.marks.map(mark => mark.topic))
    + intact.flat_map(scene => scene.needs)
  lost = suspects.filter(
    scene => intact.any(other => other.character == scene.character)
      and scene.needs.all(need => topics.has(need))
  )
  expect refused(lines.join(each("\n", "\r\n")))
    == lost.map(scene => (scene.line, LineFault.lost_heading))
}

test "a line with a note still has its highlights, and is named once" {
  expect refused("> X: b\nX: a\n[a] # [c]\n# [c] # [c]\n[c] # [c] > X: a\n> X: a # b")
    == [(2, :lost_heading), (3, :mark_in_note), (5, :lost_heading)]
}

table Scrap | text: Str {
  note      | " #"
  hash      | "#"
  space     | "\u{a0}"
  backslash | "\\"
  open      | "["
  highlight | "[a]"
  digit     | "7"
  numeral   | "\u{667}"
  unseen    | "\u{200b}"
}

// Tries every # against every [. An invisible character only counts between a \ and a bracket.
fn has_bracket_in_note(line: Str) -> Bool {
  chars = line.char_list()
  for open, char in chars {
    if char != '[' or chars[open - 1] == '\\' { continue }
    seen = chars[..=open].filter(each => each != '\u{200b}')
    for at in 1..seen.size {
      if seen[at] == '#' and seen[at - 1].is_space() and seen[at + 1] is not '0'..='9' {
        return true
      }
    }
  }

  false
}

fn check_note(scraps: [Scrap]) {
  line = "Hola." + scraps.map(scrap => scrap.text).join("")
  expect refused(line) == if has_bracket_in_note(line) { [(1, :mark_in_note)] } else { [] }
}

test "every short line is refused just if it has a [ in a note" {
  var scraps = List<Scrap>()
  for _ in 0..each(0..=4) { scraps.push(each(Scrap.all)) }
  check_note(scraps)
}

test "any line is refused just if it has a [ in a note" (scraps: List<Scrap>) { check_note(scraps) }
