// A topic is numbered by its first place among the names, and the wordings' come after them.
fn found(names: [Str], text: Str, wordings: [Str] = []) -> List<Text> {
  var script = Script(), topics = List<TopicId>()
  for name in names { topics.push(script.topic_named(name)) }
  var phrases = Phrases(script)
  for index, wording in wordings { phrases.add_wording(wording, names.size + index) }
  phrases.find_all(text).map(each => "{topics.find(each.topic) else each.topic} {each.wording}")
}

test "only whole words match" {
  expect found(["faro"], "¡FARO! farol semáfaro faro2 faroñ «faro»") == ["0 FARO", "0 faro"]
  expect found(["faro"], "⚓\u{fe0f}faro") == ["0 faro"]
}

test "accents count, however they're encoded" {
  expect found(["papa", "papá"], "papa\u{301} PAPÁ papa") == ["1 papa\u{301}", "1 PAPÁ", "0 papa"]
}

test "the longest phrase wins, and half of one hides nothing" {
  expect found(["llave", "faro", "llave del faro"], "llave  del faro, llave del bote, faro")
    == ["2 llave  del faro", "0 llave", "1 faro"]
}

test "punctuation has to match too" {
  expect found(["barco fantasma", "Sr. Pérez"], "Un barco. Fantasma, sr. pérez") == ["1 sr. pérez"]
}

test "a repeated phrase keeps its first topic" {
  expect found(["a", "A"], "a") == ["0 a"]
  expect found([], "a", wordings: ["a", "A"]) == ["0 a"]
}

test "a match is of the name that it's spelled as, or else of the first that fits" {
  expect found(["a.b", "a. b"], "A. B, a .b, a.b", wordings: ["a .b"])
    == ["1 A. B", "0 a .b", "0 a.b"]
}

// With so few tokens, phrases often overlap or start alike.
table Sample | text: Str {
  la         | "la"
  llave      | "llave"
  comma      | ","
}

type Samples = List<Sample> where 1 <= it.size <= 3

fn spelled(samples: [Sample]) -> Text { samples.map(sample => sample.text).join(" ") }

data Occurrence { topic: Int, start: Int, end: Int, is_name: Bool }

fn Occurrence.outranks(self, other: Occurrence) -> Bool {
  if @start == other.start and @end == other.end { return @topic < other.topic }
  @start <= other.start and other.end <= @end and (@is_name or not other.is_name)
}

test "the matches are those of a search that tries every phrase at every word" (
  names: List<Samples>,
  wordings: List<Samples>,
  text: List<Sample>,
) {
  var all = List<Occurrence>()
  for topic, phrase in names + wordings {
    for start in 0..text.size {
      if text[start..].first_items(phrase.size) == phrase {
        all.push(Occurrence { topic, start, end: start + phrase.size, is_name: topic < names.size })
      }
    }
  }

  expected = all
    .filter(one => not all.any(other => other.outranks(one)))
    .sorted_by(one => (one.start, -one.end))
    .map(one => "{one.topic} {spelled(text[one.start..one.end])}")
  upper = (names + wordings).map(phrase => spelled(phrase).upper_ascii())
  phrases = upper.map(phrase => phrase[..])
  expect found(phrases[..names.size], spelled(text), phrases[names.size..]) == expected
}
