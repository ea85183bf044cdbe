import ./games { Game, Mark, Scene, Word }
import ./parser

fn trail_lines(game: Game) -> List<Text> {
  parsed = parser.parse(game.text)
  var lines = List<Text>()
  print_trails(parsed.script, rounds.play(parsed.script), line => lines.push(line))
  lines
}

fn Game.action(self, scene: Scene) -> Text {
  if scene.character is none { return "Watch the opening scene" }
  topics = scene.needs.map(word => @name(word)).join(" + ")
  if not scene.is_meeting { return "Ask {scene.spelled} about {topics}" }
  if scene.needs.is_empty() {
    "Meet {scene.spelled}"
  } else {
    "Meet {scene.spelled}, knowing {topics}"
  }
}

fn Game.lesson(self, mark: Mark) -> Text {
  wording = if mark.wording.word == mark.topic { "" } else { "\"{mark.wording.spelled}\", " }
  "{@name(mark.topic)} ({wording}line {mark.wording.line})"
}

// Plays one printed step, such as `Ask Pincoya about faro + papa: learn bote ("viejo", line 9)`.
// The player learns only what the step names, and has to find it in that reply, as worded, on that
// line.
fn follow(game: Game, step: Str, edit known: Set<Word>) {
  (action, some(learned)) = step.cut_text(": learn ") else panic("a step teaches something")
  lessons = learned.replace("), ", ")\n").lines().map(lesson => "{lesson}")
  scene = game.scenes.first_where(
    each => game.action(each) == action
      and lessons.all(lesson => each.marks.any(mark => game.lesson(mark) == lesson))
  ) else panic("no reply fits the step")
  expect scene.needs.all(word => known.has(word))
  for mark in scene.marks {
    if lessons.has(game.lesson(mark)) { known.add(mark.topic) }
  }
}

test "a new player can follow each printed trail to the letter" (seed: u64) {
  game = Game(seed)
  lines = trail_lines(game)
  for word, round in game.play().known {
    title = lines.find("  {game.name(word)} (round {round})") else panic("a topic has no trail")
    var known = Set<Word>()
    for index, line in lines[title + 1..] {
      if not line.starts_with("    ") { break }
      expect not known.has(word)
      step = line.strip_prefix("    {index + 1}. ") else panic("the steps are misnumbered")
      follow(game, step, edit known)
    }

    expect known.has(word)
  }
}

// A topic's first highlight in the first reply that teaches it in its earliest round.
data Source { round: Int, scene: Scene, mark: Mark }

// Returns them in the order that they're learned.
fn sources_of(game: Game) -> Map<Word, Source> {
  var sources = Map<Word, Source>()
  for round in 0..Word.all.size {
    heard = game.scenes.filter(scene => scene.needs.all(word => sources.has(word)))
    for scene in heard {
      for mark in scene.marks {
        if not sources.has(mark.topic) { sources[mark.topic] = Source { round, scene, mark } }
      }
    }
  }

  sources
}

fn expected_steps(game: Game, sources: Map<Word, Source>, goal: Word) -> List<Text> {
  var used: List<Source> = []
  for source in sources.values().reversed() {
    topic = source.mark.topic
    if topic == goal or used.any(later => later.scene.needs.has(topic)) { used.insert(0, source) }
  }

  scenes = Set.of(used.map(source => source.scene)).keys()
  asked = Set.of(scenes.flat_map(scene => scene.needs) + [goal]).keys()
  var steps = List<Text>()
  for index, scene in scenes {
    taught =
      asked.flat_map(word => used.filter(each => each.mark.topic == word and each.scene == scene))
    lessons = taught.map(source => game.lesson(source.mark))
    steps.push("    {index + 1}. {game.action(scene)}: learn {lessons.join(", ")}")
  }

  steps
}

test "each trail takes the first source of each topic, and names only what it uses" (seed: u64) {
  game = Game(seed)
  sources = sources_of(game)
  var expected: List<Text> = ["HINT TRAILS ({sources.size})"]
  for word, source in sources {
    expected.push("  {game.name(word)} (round {source.round})")
    expected += expected_steps(game, sources, word)
  }

  expect trail_lines(game) == expected
}

test "each unreachable reply is listed with all that it lacks" (seed: u64) {
  game = Game(seed, with_meetings: each(false, true))
  player = game.play()
  marks = game.scenes.flat_map(scene => scene.marks)
  unreachable = game.scenes.filter(scene => not player.heard.has(scene))
  var expected: List<Text> = ["UNREACHABLE REPLIES ({unreachable.size})"]
  for scene in unreachable {
    expected.push("  line {scene.line}: {game.action(scene)}")
    if game.asks(scene) is some(who) and not player.met.has(who) {
      meeting = game.scenes.first_where(other => other.is_meeting and other.character == who)
      expected.push(
        if meeting is some(first) {
          "    {scene.spelled} has only unreachable meetings, first on line {first.line}"
        } else {
          "    {scene.spelled} has no meeting"
        }
      )
    }

    for word in scene.needs.filter(need => not player.known.has(need)) {
      reason = if marks.first_where(mark => mark.topic == word) is some(first) {
        "only highlighted in unreachable replies, first on line {first.wording.line}"
      } else {
        "never highlighted"
      }

      expected.push("    {game.name(word)} is {reason}")
    }
  }

  parsed = parser.parse(game.text)
  var lines = List<Text>()
  print_unreachable(parsed.script, rounds.play(parsed.script), line => lines.push(line))
  expect lines == expected
}
