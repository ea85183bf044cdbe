import ./games { invisible_chars }

fn fault_of(line: Str) -> LineFault? {
  _ = classify(line) catch fault { return fault }
  none
}

test "what can't be seen at a line's ends doesn't change what kind of line it is" {
  for char in invisible_chars() {
    for padding in ["{char}", "{char}{char}", " {char}\t"] {
      expect classify("{padding}>X:a{padding}")
        == :heading(Heading { character: "X", names: ["a"] })
      expect classify("{padding}# [a]{padding}") is :comment
      expect classify("{padding}a > b{padding}") is :dialogue(_)
      is_seam = char == '\u{feff}'
      expect fault_of(">{padding}:a") == if is_seam { :joined } else { :no_character }
      expect fault_of(">X:a+{padding}+b") == if is_seam { :joined } else { :blank_topic }
    }
  }
}

test "a heading's character can't have a bracket" {
  character = each("Rosa [enojada", "Rosa]", "[Rosa]", `Rosa \[enojada\]`)
  expect fault_of("> {character}: faro") == :mark_in_character
}
