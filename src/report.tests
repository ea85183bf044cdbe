import ./games { Game, Mark, Player, Scene, Word }

fn draw_game(seed: u64, is_errand: Bool, with_meetings: Bool) -> Game {
  if is_errand { Game.errand(seed, with_meetings) } else { Game(seed, with_meetings) }
}

pub fn whole_report(script: Str) -> Text {
  parsed = parser.parse(script)
  var whole = ""
  print_report(parsed, Playthrough(parsed.script), line => whole.add("{line}\n"))
  whole
}

// Returns the lines of one section, starting with its title, or none at all if it's missing.
pub fn section(report: Str, title: Str) -> List<Text> {
  found = report.split_text("\n\n").first_where(part => part.starts_with(title)) else return []
  found.lines().map(line => "{line}")
}

// The games' words have no other escape. names.tests tries the rest.
fn unescaped(text: Str) -> Text { text.replace(`\#`, "#") }
fn Game.shown(self, topic: Word) -> Text { unescaped(@name(topic)) }

fn Game.action(self, scene: Scene) -> Text {
  if scene.character is none { return "Watch the opening scene" }
  topics = scene.needs.map(word => @shown(word)).join(" + ")
  if not scene.is_meeting { return "Ask {scene.spelled} about {topics}" }
  if scene.needs.is_empty() {
    "Meet {scene.spelled}"
  } else {
    "Meet {scene.spelled}, knowing {topics}"
  }
}

fn Game.lesson(self, mark: Mark) -> Text {
  wording = if mark.wording.word == mark.topic {
    ""
  } else {
    "\"{unescaped(mark.wording.spelled)}\", "
  }

  "{@shown(mark.topic)} ({wording}line {mark.wording.line})"
}

// Plays one printed step, such as `Ask Pincoya about faro + papa: learn bote ("viejo", line 9)`.
// The player learns only what the step names, and has to find it in what they then hear, as worded,
// on that line. They mustn't have heard it before.
fn follow(game: Game, step: Str, edit player: Player) {
  (action, learned) = step.cut_text(": learn ")
  lessons = (learned else "").replace("), ", ")\n").lines().map(lesson => "{lesson}")
  scene = game.scenes.first_where(each => game.action(each) == action)
    else panic("no scene fits the step")
  expect game.can_hear(scene, player) and not player.heard.has(scene)
  if scene.is_meeting and scene.character is some(who) { player.met[who] = 0 }

  answer = game.scenes.filter(each => each.is_heard_with(scene))
  for each in answer { player.heard[each] = 0 }
  marks = answer.flat_map(each => each.marks)
  for lesson in lessons {
    mark = marks.first_where(each => game.lesson(each) == lesson) else panic("nobody says this")
    player.known[mark.topic] = 0
  }
}

// Follows the trail under this title, which has to reach its goal at its last step and no sooner.
fn follow_trail(game: Game, lines: [Text], title: Str, is_done: fn(Player) -> Bool) {
  start = lines.find_where(line => line == title) else panic("a trail is missing")
  var player = Player {}
  for index, line in lines[start + 1..] {
    if not line.starts_with("    ") { break }
    expect not is_done(player)
    step = line.strip_prefix("    {index + 1}. ") else panic("the steps are misnumbered")
    follow(game, step, edit player)
  }

  expect is_done(player)
}

test "a new player can follow each printed trail to the letter" (seed: u64) {
  game = draw_game(seed, is_errand: each(false, true), with_meetings: each(false, true))
  lines = section(whole_report(game.text), "HINT TRAILS")
  for word, round in game.play().known {
    title = "  {game.shown(word)} (round {round})"
    follow_trail(game, lines, title, player => player.known.has(word))
  }
}

// The player hears the scenes by round and then by line, so the first to fit is the earliest.
fn Player.source(self, topic: Word) -> Scene {
  @heard.keys().first_where(scene => scene.teaches(topic)) else panic("the topic is known")
}

fn Player.meeting(self, who: Word) -> Scene {
  @heard.keys().first_where(scene => scene.is_meeting and scene.character == who)
    else panic("the character is met")
}

// Returns the `last` scene and all that leads to it, by round and then by line.
fn scenes_to(game: Game, player: Player, last: Scene) -> List<Scene> {
  var scenes: List<Scene> = []
  for scene in player.heard.keys().reversed() {
    is_needed = scenes.any(
      later => player.needs(later, scene)
        or (game.asks(later) is some(who) and player.meeting(who) == scene)
    )
    if scene == last or is_needed or scene.character is none { scenes.insert(0, scene) }
  }

  scenes
}

fn Player.needs(self, later: Scene, scene: Scene) -> Bool {
  later.needs.any(word => @source(word) == scene)
}

// The characters go in the order of their last steps, each with all of their steps.
fn one_visit_each(scenes: [Scene]) -> List<Scene> {
  var grouped = List<Scene>()
  for at, scene in scenes {
    if scenes[at + 1..].any(later => later.character == scene.character) { continue }
    grouped += scenes.filter(each => each.character == scene.character)
  }

  grouped
}

fn Player.can_follow(self, scenes: [Scene]) -> Bool {
  for at, scene in scenes {
    if not scene.needs.all(word => scenes[..at].has(@source(word))) { return false }
  }

  true
}

// Where one visit each doesn't work, the last visit takes its character's steps from the end, until
// it gets to one that's needed before it.
fn Player.in_visits(self, scenes: [Scene]) -> List<Scene> {
  if @can_follow(one_visit_each(scenes)) { return one_visit_each(scenes) }

  var left = copy scenes, placed = List<Scene>()
  while not left.is_empty() {
    who = left[left.size - 1].character
    while left.find_last_where(scene => scene.character == who) is some(at) {
      if left.any(other => @needs(other, left[at])) { break }
      placed.insert(0, left.remove(at))
    }
  }

  placed
}

fn without_repeats(scenes: [Scene]) -> List<Scene> {
  scenes.filter(scene => scenes.first_where(each => each.is_heard_with(scene)) == scene)
}

// The trail ends with the `last` scene, and uses the `goals` as well as what its own steps need.
fn expected_steps(game: Game, player: Player, last: Scene, goals: [Word]) -> List<Text> {
  scenes = without_repeats(player.in_visits(scenes_to(game, player, last)))
  used = Set.of(scenes.flat_map(scene => scene.needs) + goals).keys()
  var steps = List<Text>()
  for index, scene in scenes {
    var step = "    {index + 1}. {game.action(scene)}"
    for at, word in used.filter(each => player.source(each).is_heard_with(scene)) {
      mark = player.source(word).marks.first_where(each => each.topic == word)
        else panic("it teaches this")
      step.add(if at == 0 { ": learn " } else { ", " })
      step.add(game.lesson(mark))
    }

    steps.push(step)
  }

  steps
}

test "each trail takes the first source of each topic, and names only what it uses" (seed: u64) {
  game = draw_game(seed, is_errand: each(false, true), with_meetings: each(false, true))
  player = game.play()
  var expected: List<Text> = ["HINT TRAILS ({player.known.size})"]
  for word, round in player.known {
    expected.push("  {game.shown(word)} (round {round})")
    expected += expected_steps(game, player, player.source(word), [word])
  }

  expect section(whole_report(game.text), "HINT TRAILS") == expected
}

test "each character who can be met has a trail to their earliest meeting" (seed: u64) {
  game = draw_game(seed, is_errand: each(false, true), with_meetings: true)
  player = game.play()
  lines = section(whole_report(game.text), "MEETING TRAILS")
  var expected: List<Text> = ["MEETING TRAILS ({player.met.size})"]
  for who, round in player.met {
    title = "  {player.meeting(who).spelled} (round {round})"
    follow_trail(game, lines, title, follower => follower.met.has(who))
    expected.push(title)
    expected += expected_steps(game, player, player.meeting(who), [])
  }

  expect lines == if game.has_meetings() { expected } else { [] }
}

test "the errands reach the hard cases of grouping" {
  with_meetings = each(false, true)
  var regrouped = 0, partly_regrouped = 0, held_back = 0
  for seed in 0..100 {
    game = Game.errand(u64(seed), with_meetings)
    player = game.play()
    for word, _ in player.known {
      scenes = scenes_to(game, player, player.source(word))
      has_moved = player.in_visits(scenes) != scenes
      if player.can_follow(one_visit_each(scenes)) {
        if has_moved { regrouped += 1 }
      } else if has_moved {
        partly_regrouped += 1
      } else {
        held_back += 1
      }
    }
  }

  expect regrouped >= 10 and partly_regrouped >= 10 and held_back >= 10
}

test "the errands reach trails with scenes that are heard together" {
  var replies = 0, meetings = 0, apart = 0
  for seed in 0..300 {
    game = Game.errand(u64(seed), with_meetings: seed % 2 == 0)
    player = game.play()
    for word, _ in player.known {
      scenes = player.in_visits(scenes_to(game, player, player.source(word)))
      for at, scene in scenes {
        first = scenes[..at].find_where(each => each.is_heard_with(scene)) else continue
        if scene.is_meeting { meetings += 1 } else { replies += 1 }
        if scenes[first..at].any(each => each.character != scene.character) { apart += 1 }
      }
    }
  }

  expect replies >= 10 and meetings >= 10 and apart >= 10
}

test "each unreachable reply is listed with all that it lacks" (seed: u64) {
  game = Game(seed, with_meetings: each(false, true))
  player = game.play()
  marks = game.scenes.flat_map(scene => scene.marks)
  unreachable = game.scenes.filter(scene => not player.heard.has(scene))
  var expected: List<Text> = ["UNREACHABLE REPLIES ({unreachable.size})"]
  for scene in unreachable {
    expected.push("  line {scene.line}: {game.action(scene)}")
    if game.asks(scene) is some(who) and not player.met.has(who) {
      meeting = game.scenes.first_where(other => other.is_meeting and other.character == who)
      expected.push(
        if meeting is some(first) {
          "    {scene.spelled} has only unreachable meetings, first on line {first.line}"
        } else {
          "    {scene.spelled} has no meeting"
        }
      )
    }

    for word in scene.needs.filter(need => not player.known.has(need)) {
      reason = if marks.first_where(mark => mark.topic == word) is some(first) {
        "only highlighted in unreachable replies, first on line {first.wording.line}"
      } else {
        "never highlighted"
      }

      expected.push("    {game.shown(word)} is {reason}")
    }
  }

  expect section(whole_report(game.text), "UNREACHABLE REPLIES") == expected
}

table Piece   | text: Str {
  open        | "["
  close       | "]"
  bar         | "|"
  backslash   | "\\"
  heading     | "\n> X: ñ"
  reply       | "\n> Y: a\n"
  meeting     | "\n>> X"
  colon       | ":"
  plus        | "+"
  newline     | "\n"
  space       | " "
  letter      | "a"
  wide_letter | "ñ"
  accent      | "\u{301}"
  highlight   | "[a]"
}

test "any jumble of marks is refused or gets a whole report" (pieces: List<Piece>) {
  parsed = parser.parse(pieces.map(piece => piece.text).join("")) catch refusal {
    expect not refusal.lines.is_empty()
    return
  }

  var titles = 0
  print_report(parsed, Playthrough(parsed.script), line => {
    if not line.is_empty() and not line.starts_with(" ") { titles += 1 }
  })

  expect titles == if pieces.has(:meeting) { 5 } else { 4 }
}
