fn found(names: [Str], text: Str) -> List<Text> {
  var phrases = Phrases()
  for topic, name in names { phrases.add(name, topic) }
  phrases.find_all(text).map(each => "{each.topic} {each.wording}")
}

test "only whole words match" {
  expect found(["faro"], "¡FARO! farol semáfaro faro2 faroñ «faro»") == ["0 FARO", "0 faro"]
  expect found(["faro"], "⚓\u{fe0f}faro") == ["0 faro"]
}

test "accents count, however they're encoded" {
  expect found(["papa", "papá"], "papa\u{301} PAPÁ papa") == ["1 papa\u{301}", "1 PAPÁ", "0 papa"]
}

test "the longest phrase wins, and half of one hides nothing" {
  expect found(["llave", "faro", "llave del faro"], "llave  del faro, llave del bote, faro")
    == ["2 llave  del faro", "0 llave", "1 faro"]
}

test "punctuation has to match too" {
  expect found(["barco fantasma", "Sr. Pérez"], "Un barco. Fantasma, sr. pérez") == ["1 sr. pérez"]
}

test "a repeated phrase keeps its first topic" { expect found(["a", "A"], "a") == ["0 a"] }
