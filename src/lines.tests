import ./games { invisible_chars }

fn fault_of(line: Str) -> LineFault? {
  _ = classify(line) catch fault { return fault }
  none
}

test "what can't be seen at a line's ends doesn't change what kind of line it is" {
  for char in invisible_chars() {
    for padding in ["{char}", "{char}{char}", " {char}\t"] {
      expect classify("{padding}>X:a{padding}")
        == :heading(Heading { is_meeting: false, character: "X", names: ["a"] })
      expect classify("{padding}>>X{padding}")
        == :heading(Heading { is_meeting: true, character: "X", names: [] })
      expect classify("{padding}# [a]{padding}") is :comment
      expect classify("{padding}a > b{padding}") is :dialogue(_)
      is_seam = char == '\u{feff}'
      expect fault_of(">{padding}:a") == if is_seam { :joined } else { :no_character }
      expect fault_of(">X:a+{padding}+b") == if is_seam { :joined } else { :blank_topic }
    }
  }
}

test "a heading's character can't have a bracket" {
  character = each("Rosa [enojada", "Rosa]", "[Rosa]", `Rosa \[enojada\]`)
  expect fault_of("{each(">", ">>")} {character}: faro") == :mark_in_character
  expect fault_of(">> {character}") == :mark_in_character
}

test "a meeting's heading may name topics" {
  expect classify(">>X:a+b")
    == :heading(Heading { is_meeting: true, character: "X", names: ["a", "b"] })
}

test "a meeting starts with what a writer sees as >>" {
  for char in invisible_chars().filter(each => each != '\u{feff}') {
    expect classify(">{char}>X:a") == classify(">>X:a")
  }

  expect classify("> > X: a") is :heading(heading) and not heading.is_meeting
  expect classify(each(`\>> X`, "a >> X")) is :dialogue(_)
}

test "a meeting's heading has a reply's faults, except that it needs no colon" {
  expect fault_of(">> Rosa") is none
  expect fault_of(each(">>", ">> \u{200b}", ">> : a")) == :no_character
  expect fault_of(each(">> Rosa:", ">> Rosa: a +", ">> Rosa: + a")) == :blank_topic
  expect fault_of(each(">> Rosa: [a", ">> Rosa: a]", ">> Rosa: a|b")) == :mark_in_heading
}
