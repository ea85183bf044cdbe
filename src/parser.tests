import random
import ./games { Game }
import ./rounds
import ./script { Passage }

fn topic_names(text: Str) -> List<Text> { parse(text).script.topics.map(topic => topic.name) }

test "a script is an opening scene and then replies" {
  lines = [
    "El [faro].",
    "",
    "# [nota]",
    " > Doña Rosa : FARO + llave + faro",
    "Ve con [él|farero].",
  ]
  parsed = parse(each("", "\u{feff}") + lines.join(each("\n", "\r\n")))
  expect parsed.broken_marks.is_empty()
  expect parsed.script.topics.map(topic => topic.name) == ["faro", "llave", "farero"]
  expect parsed.script.passages == [
    Passage {
      origin: :opening_scene,
      needs: [],
      highlights: [Highlight { topic: 0, wording: "faro", line: 1 }],
    },
    Passage {
      origin: :reply(Speaker { character: 0, name: "Doña Rosa", line: 4 }),
      needs: [0, 1],
      highlights: [Highlight { topic: 2, wording: "él", line: 5 }],
    },
  ]
}

test "a byte order mark doesn't hide a comment" {
  expect topic_names("\u{feff}# [nota]").is_empty()
}

test "a byte order mark doesn't hide a heading where two files were joined" {
  parsed = parse("\u{feff}[a]\r\n" + "\u{feff}> X: never\r\n[b]\r\n")
  expect parsed.script.passages.map(passage => passage.highlights.size) == [1, 1]
}

test "a zero-width space doesn't hide a heading" {
  parsed = parse("[a]\n\u{200b}> X: never\n[b]")
  expect parsed.script.passages.map(passage => passage.highlights.size) == [1, 1]
}

test "an unclosed highlight isn't closed by a later line" {
  parsed = parse("Hola.\n¿Y el [faro\nviejo]?")
  expect parsed.script.topics.is_empty()
  expect parsed.broken_marks == [
    BrokenMark { line: 2, column: 7, fault: :unclosed },
    BrokenMark { line: 3, column: 6, fault: :unopened },
  ]
}

test "an unclosed highlight doesn't spoil the next one" {
  expect topic_names("el [faro y la [llave]") == ["llave"]
  expect topic_names("[el viejo|farero y la [llave]") == ["llave"]
}

test "a blank or ambiguous mark is reported and teaches nothing" {
  parsed = parse("[] [a| ] [|a] [a|b|c] [")
  expect parsed.script.topics.is_empty()
  expect parsed.broken_marks.map(mark => (mark.column, mark.fault))
    == [(1, :blank), (4, :blank), (10, :blank), (15, :extra_bar), (23, :unclosed)]
}

test "a mark that holds only a zero-width space is blank" {
  expect parse("[\u{200b}]").broken_marks == [BrokenMark { line: 1, column: 1, fault: :blank }]
}

test "a backslash makes punctuation ordinary" {
  text = each(`\[ríe\] [faro]`, `\# [faro]`, `\> [faro]`)
  expect topic_names(text) == ["faro"]
  expect parse(text).broken_marks.is_empty()
}

test "with no closing brackets, a game teaches nothing and each mark is reported" (seed: u64) {
  text = Game(seed).text.trim_prefix("\u{feff}").replace("]", "")
  parsed = parse(text)
  expect parsed.script.passages.all(passage => passage.highlights.is_empty())
  for index, line in text.split('\n').list() {
    if line.is_blank() or line.trim().get(0) is some('>' | '#') { continue }
    expect parsed.broken_marks.count(mark => mark.line == index + 1 and mark.fault is :unclosed)
      == line.count("[") - line.count(`\[`)
    expect parsed.plain_texts.any(plain => plain.line == index + 1 and plain.text == line)
  }
}

test "a game is read as it was written" (seed: u64) {
  game = Game(seed, with_meetings: each(false, true))
  parsed = parse(game.text)
  names = parsed.script.topics.map(topic => topic.name)
  expect names == game.names.values()
  expect parsed.script.passages.size == game.scenes.size
  expect parsed.script.has_meetings == game.has_meetings()
  cast = Set.of(game.scenes.filter_map(scene => scene.character)).keys()
  for id, scene in game.scenes {
    passage = parsed.script.passages[id]
    expect passage.origin
      == if scene.character is some(who) {
        character = cast.find(who) else panic("everyone is in the cast")
        speaker = Speaker { character, name: scene.spelled, line: scene.line }
        if scene.is_meeting { :meeting(speaker) } else { :reply(speaker) }
      } else {
        :opening_scene
      }

    expect passage.needs.map(need => names[need]) == scene.needs.map(word => game.name(word))
    expect passage.highlights.map(each => (names[each.topic], each.wording, each.line))
      == scene.marks.map(mark => (game.name(mark.topic), mark.wording.spelled, mark.wording.line))
  }

  expect parsed.broken_marks.map(mark => (mark.line, mark.column, "{mark.fault.message}"))
    == game.complaints.map(each => (each.line, each.column, each.message))
}

data Reading {
  highlights: List<(Int, Text, Text)> = [],  // The line, the wording and the topic.
  broken_marks: List<BrokenMark> = [],
  plain_texts: List<(Int, Text)> = [],
}

// Reads a line as README.md describes it, by looking at each bracket's neighbors.
fn Reading.add_line(edit self, text: Str, line: Int) {
  chars = text.char_list().map(char => "{char}")
  var marks = List<Int>()
  for at, char in chars {
    if char is "[" | "]" and (at == 0 or chars[at - 1] != "\\") { marks.push(at) }
  }

  var outside = copy chars
  for index, at in marks {
    column = at + 1
    if chars[at] == "]" {
      if index == 0 or chars[marks[index - 1]] == "]" {
        @broken_marks.push(BrokenMark { line, column, fault: :unopened })
      }
    } else if marks.get(index + 1) is some(close) and chars[close] == "]" {
      inside = chars[at + 1..close].join("")
      parts = inside.split('|').map(part => part.words().list().join(" "))
      if parts.size > 2 {
        @broken_marks.push(BrokenMark { line, column, fault: :extra_bar })
      } else if parts.has("") {
        @broken_marks.push(BrokenMark { line, column, fault: :blank })
      } else {
        @highlights.push((line, parts[0], parts[parts.size - 1]))
        for hidden in at..=close { outside[hidden] = "\n" }
      }
    } else {
      @broken_marks.push(BrokenMark { line, column, fault: :unclosed })
    }
  }

  for plain in outside.join("").lines() {
    if not plain.is_blank() { @plain_texts.push((line, plain)) }
  }
}

// The lines are an opening scene, and then there's a reply about `a` and one about `ñ`.
fn check_against_slow_reader(lines: [Text]) {
  var expected = Reading {}
  for index, text in lines { expected.add_line(text, index + 1) }
  parsed = parse(lines.join("\n") + "\n> X: a\n> X: ñ")
  topics = parsed.script.topics
  highlights = parsed.script.passages[0].highlights
  expect expected == Reading {
    highlights: highlights.map(each => (each.line, each.wording, topics[each.topic].name)),
    broken_marks: parsed.broken_marks,
    plain_texts: parsed.plain_texts.map(plain => (plain.line, plain.text)),
  }

  progress = rounds.play(parsed.script)
  taught = Set.of(expected.highlights.map(each => each.2))
  for id, topic in topics { expect progress.knows(id) == taught.has(topic.name) }
  expect progress.has_heard(1) == taught.has("a")
  expect progress.has_heard(2) == taught.has("ñ")
}

table Scrap | text: Str {
  open      | "["
  close     | "]"
  bar       | "|"
  backslash | "\\"
  space     | " "
  letter    | "ñ"
  highlight | "[a]"
  hiding    | "[a|ñ]"
}

test "every short line is read as by the slow reader" {
  var line = ""
  for _ in 0..each(0..=4) { line.add(each(Scrap.all).text) }
  check_against_slow_reader([line])
}

test "good and broken marks on the same lines are read as by the slow reader" (seed: u64) {
  var rng = random.new(seed), lines = List<Text>.filled(1 + rng.below(3), "")
  for edit line in lines {
    for _ in 0..rng.below(16) { line.add(Scrap.all[rng.below(Scrap.all.size)].text) }
  }

  check_against_slow_reader(lines)
}
