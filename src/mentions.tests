import ./games { Game, Scene, Word, invisible_chars }
import ./report { section, whole_report }

// Returns each forgotten mention as its line and its topic's name.
fn forgotten(text: Str) -> List<Text> {
  parsed = parser.parse(text)
  find_forgotten(Playthrough(parsed.script), parsed.plain_texts)
    .map(mention => "{mention.line} {parsed.script.topics[mention.topic].name}")
}

test "a passage's first mention of each topic is reported" {
  expect forgotten("bote y faro\nfaro\n> X: faro\nbote\n> Y: bote")
    == ["1 bote", "1 faro", "4 bote"]
}

test "the text of a broken mark is ordinary text" {
  expect forgotten(each("[faro", "[faro|]", "[faro y [a]") + "\n> X: faro") == ["1 faro"]
}

test "a soft hyphen or an escape doesn't hide a mention" {
  expect forgotten(each("fa\u{ad}ro #2", `faro \#2`) + "\n> X: faro #2") == ["1 faro #2"]
}

test "no invisible character changes a name, splits a word or fills a mark" {
  // A byte order mark is refused in the middle of a line.
  for char in invisible_chars().filter(each => each != '\u{feff}') {
    name = "{char}n{char}\u{303}u {char} \\>{char}"
    expect forgotten("x{char}ñu >\n{name}\n> X: ñu >") == ["2 ñu >"]
    expect parser.parse("> X: ñu >\n[{name}] [{char}] [{char}|a]").script.topics.size == 1
  }
}

test "comments, headings and highlighted wordings hold no mentions" {
  expect forgotten("# faro\n[luz del faro|luz]\n> faro: luz\n> X: faro").is_empty()
}

test "a topic that the player is sure to know needs no highlight" {
  expect forgotten("[a] [b]\n> X: a\nb").is_empty()  // From the opening scene.
  expect forgotten("[a]\n> X: a\nb\n[b]").is_empty()  // From the same reply.
  expect forgotten("> X: b\nb").is_empty()  // From the question.
  expect forgotten("[a]\n> X: a\n[b]\n> Y: b\n[c]\n> Z: c\nb").is_empty()  // On the way here.
  expect forgotten("[a]\n> X: a\n[b] [c]\n> Z: c + never\nb").is_empty()  // Beside a needed topic.
}

test "replies to the same question are heard together" {
  expect forgotten("[a] [z]\n> Rosa: a + z\n[b]\n> ROSA: z + a\nb").is_empty()
  expect forgotten("[a]\n> X: a\n[b]\n> X: a\n[c]\n> Y: c\nb").is_empty()
  expect forgotten("[a] [z]\n> X: a\n[b]\n" + each("> Y: a", "> X: a + z") + "\nb") == ["5 b"]
}

test "a mention is reported if any route gets there without its topic" {
  expect forgotten("[a]\n> X: a\n[b] [c]\n> Y: a\n[c]\n> Z: c\nb") == ["7 b"]
}

test "a wording that hid a topic is a mention of it, unless it's short" {
  expect forgotten("[a] ella\nel viejo\n> X: a\n[ella|Rosa] [viejo|farero]") == ["2 farero"]
}

test "a phrase that the player knows doesn't hide a forgotten name that it overlaps" {
  expect forgotten("[la llave|llave]\nBusca la llave del faro.\n> X: llave del faro")
    == ["2 llave del faro"]
  expect forgotten("[el faro|luz]\nVe hacia el faro.\n> X: faro") == ["2 faro"]
}

test "a known topic doesn't hide a mention of one that only differs in a space" {
  expect forgotten("[faro] [Sr.Pérez]\n> Rosa: faro\nCon el Sr. Pérez.\n> Lucho: Sr. Pérez")
    == ["3 Sr. Pérez"]
}

test "in an unreachable reply, only the topics that can be learned imply others" {
  expect forgotten("[a]\n> X: never\n[b] [c]\n> Y: c\nb") == ["5 b"]
}

test "greetings are searched, and a character's name is no mention" {
  expect forgotten(">> X\nX, b\n>> Y: never\nb\n> X: b") == ["2 b", "4 b"]
}

test "a reply's player knows what's unavoidable on the way to meeting its character" {
  reply = each("> X: a", "> X: never") + "\nb"
  expect forgotten("[a]\n>> X\n[b]\n{reply}").is_empty()  // From the greeting.
  expect forgotten("[a]\n>> Y\n[b] [c]\n>> X: c\n{reply}").is_empty()  // Before it.
  expect forgotten("[a]\n>> Y\n[b]\n>> X: b\n>> X: a\n[b]\n{reply}").is_empty()  // By either one.
  expect forgotten("[a]\n>> X\n[b]\n>> X: a\n{reply}") == ["6 b"]  // By just one of two.
  expect forgotten("[a]\n>> Y\n[b]\n>> X\n{reply}") == ["6 b"]  // Nobody has to meet Y.
}

test "a meeting that can't be heard implies nothing" {
  expect forgotten("[a]\n>> Y\n[b]\n>> X: b + never\n[b]\n> X: a\nb") == ["7 b"]
}

test "a greeting's player needn't have heard the character's other meetings" {
  expect forgotten("[a]\n>> X\n[b]\n>> X: a\nb") == ["5 b"]
}

test "meetings with the same heading are heard together, but never with a reply" {
  expect forgotten("[a] [z]\n>> X: a + z\n[b]\n>> x: z + a\nb").is_empty()
  expect forgotten(">> X\nb\n>> X\n[b]").is_empty()
  expect forgotten("[a]\n>> X\n>> X: a\n[b]\n> X: a\nb") == ["6 b"]
  expect forgotten("[a]\n>> X: a\nb\n> X: a\n[b]") == ["3 b"]
}

// With two words, phrases overlap in every way. Each is long enough to count as a wording.
type Noun = llave | cueva
type Nouns = List<Noun> where 1 <= it.size <= 3

fn spelled(nouns: [Noun]) -> Text { nouns.map(noun => noun.name).join(" ") }
fn holds(whole: [Noun], part: [Noun]) -> Bool { spelled(whole).contains(spelled(part)) }

test "a name that's never highlighted is pointed out, unless a longer name holds it" (
  names: List<Nouns>,
  wordings: List<Nouns>,
  text: List<Noun>,
) {
  marks = wordings.map(wording => "[{spelled(wording)}|known]").join("")
  headings = names.map(name => "> X: {spelled(name)}\n").join("")
  reported = forgotten("{marks}\n{spelled(text)}\n{headings}")
  for name in names {
    is_mentioned = holds(text, name)
    is_part = names.any(other => other != name and holds(other, name) and holds(text, other))
    if not is_part { expect reported.has("2 {spelled(name)}") == is_mentioned }
  }
}

// Which of the gaps beside a name's punctuation have a space.
type Gaps = [Bool; 3]

fn spaced(gaps: Gaps, space: Str) -> Text {
  var name = "sr"
  for at, part in [".", "ñu", "!"] {
    name.add(if gaps[at] { "{space}{part}" } else { part })
  }

  name
}

test "a mention is of the topic that it's spelled as, or else of the first that fits" (
  known: List<Gaps>,
  needed: List<Gaps>,
  said: List<Gaps>,
) {
  names = known + needed
  marks = known.map(gaps => "[{spaced(gaps, " ")}]").join("")
  headings = needed.map(gaps => "> X: {spaced(gaps, " ")}\n").join("")
  space = each(" ", "\u{a0}\u{200e}\t")
  text = said.map(gaps => spaced(gaps, space).upper_ascii()).join(", ")
  meant = Set.of(said.filter_map(gaps => if names.has(gaps) { gaps } else { names.first() })).keys()
  expect forgotten("{marks}\n{text}\n{headings}")
    == meant.filter(gaps => not known.has(gaps)).map(gaps => "2 {spaced(gaps, " ")}")
}

// A word that's never highlighted or asked about is no topic, but it may have hidden one.
fn meaning(game: Game, word: Word) -> Word? {
  if game.names.has(word) { return word }
  if not word.is_long { return none }
  game.scenes.flat_map(scene => scene.marks).first_where(mark => mark.wording.word == word)?.topic
}

// Whether the player learns the topic from anything that's said when this scene's question is
// asked, or its meeting takes place.
fn is_in_answer(game: Game, scene: Scene, topic: Word) -> Bool {
  game.scenes.any(other => other.is_heard_with(scene) and other.teaches(topic))
}

// Whether a player can hear this scene to its end without knowing the topic. In an unreachable
// scene, they're given the needed topics that nobody can learn, and a character nobody can meet.
fn can_miss(game: Game, scene: Scene, topic: Word) -> Bool {
  best = game.play()
  var avoiding = game.play_only(game.scenes.filter(other => not is_in_answer(game, other, topic)))
  for need in scene.needs {
    if not best.known.has(need) { avoiding.known[need] = 0 }
  }

  if scene.character is some(who) and not best.met.has(who) { avoiding.met[who] = 0 }
  not game.scenes[0].teaches(topic)
    and not is_in_answer(game, scene, topic)
    and not scene.needs.has(topic)
    and game.can_hear(scene, avoiding)
}

test "a mention is reported just if it can be read without its topic" (seed: u64) {
  game = Game(seed, with_meetings: each(false, true))
  known = game.play().known
  var expected = List<Text>()
  for scene in game.scenes {
    var mentioned = Set<Word>()
    for phrase in scene.plain {
      topic = meaning(game, phrase.word) else continue
      if not mentioned.add(topic) or not can_miss(game, scene, topic) { continue }
      hidden = if topic == phrase.word { "" } else { "|{game.name(topic)}" }
      risk = if known.has(topic) { "may not know it yet" } else { "never learns it" }
      expected.push("  line {phrase.line}: write [{phrase.spelled}{hidden}]? The player {risk}")
    }
  }

  expected.insert(0, "PROBABLY FORGOTTEN HIGHLIGHTS ({expected.size})")
  expect section(whole_report(game.text), "PROBABLY FORGOTTEN HIGHLIGHTS") == expected
}
