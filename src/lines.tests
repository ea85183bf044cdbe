import ./games { invisible_chars }

test "what can't be seen at a line's ends doesn't change what kind of line it is" {
  for char in invisible_chars() {
    for padding in ["{char}", "{char}{char}", " {char}\t"] {
      expect classify("{padding}>X:a{padding}")
        == :heading(Heading { character: "X", names: ["a"] })
      expect classify("{padding}# [a]{padding}") is :comment
      expect classify("{padding}a > b{padding}") is :dialogue(_)
      expect classify(">{padding}:a") fails :no_character
      expect classify(">X:a+{padding}+b") fails :blank_topic
    }
  }
}
