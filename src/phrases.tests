fn found(names: [Str], text: Str) -> List<Text> {
  var phrases = Phrases()
  for topic, name in names { phrases.add(name, topic) }
  phrases.find_all(text).map(each => "{each.topic} {each.wording}")
}

test "only whole words match" {
  expect found(["faro"], "¡FARO! farol semáfaro faro2 faroñ «faro»") == ["0 FARO", "0 faro"]
  expect found(["faro"], "⚓\u{fe0f}faro") == ["0 faro"]
}

test "accents count, however they're encoded" {
  expect found(["papa", "papá"], "papa\u{301} PAPÁ papa") == ["1 papa\u{301}", "1 PAPÁ", "0 papa"]
}

test "the longest phrase wins, and half of one hides nothing" {
  expect found(["llave", "faro", "llave del faro"], "llave  del faro, llave del bote, faro")
    == ["2 llave  del faro", "0 llave", "1 faro"]
}

test "punctuation has to match too" {
  expect found(["barco fantasma", "Sr. Pérez"], "Un barco. Fantasma, sr. pérez") == ["1 sr. pérez"]
}

test "a repeated phrase keeps its first topic" { expect found(["a", "A"], "a") == ["0 a"] }

// With so few tokens, phrases often overlap or start alike.
table Sample | text: Str {
  la         | "la"
  llave      | "llave"
  comma      | ","
}

type Samples = List<Sample> where 1 <= it.size <= 3

fn spelled(samples: [Sample]) -> Text { samples.map(sample => sample.text).join(" ") }

test "the matches are those of a search that tries every phrase at every word" (
  phrases: List<Samples>,
  text: List<Sample>,
) {
  var expected = List<Text>(), at = 0
  while at < text.size {
    var best: Int? = none, length = 0
    for topic, phrase in phrases {
      if phrase.size > length and text[at..].first_items(phrase.size) == phrase {
        best = topic
        length = phrase.size
      }
    }

    if best is some(topic) { expected.push("{topic} {spelled(phrases[topic])}") }
    at += max(length, 1)
  }

  names = phrases.map(phrase => spelled(phrase).upper_ascii())
  expect found(names.map(name => name[..]), spelled(text)) == expected
}
