// Small games that are drawn from a seed, and a slow player that works from the written rules
// alone. A game keeps track of what it writes on each line, so nothing here calls the program.
//
// Games that Stet generates from a type seldom get past their first rounds, hence the seed.
import random { Rng }
import unicode

// A long word has five or more characters, so it suggests a topic that it once hid.
pub table Word | lower: Str  | upper: Str  | decomposed: Str    | disguised: Str      | is_long: Bool {
  faro         | "faro"      | "FARO"      | "Faro"             | "fa\u{ad}ro"        | false
  llave        | "llave"     | "LLAVE"     | "Llave"            | "lla\u{200b}ve"     | true
  potato       | "papa"      | "PAPA"      | "Papa"             | "p\u{2060}apa"      | false
  father       | "papá"      | "PAPÁ"      | "Papa\u{301}"      | "pa\u{ad}pá"        | false
  rosa         | "doña rosa" | "DOÑA ROSA" | "Don\u{303}a Rosa" | "doña\u{200b} rosa" | true
  cueva        | "cueva #2"  | "CUEVA #2"  | "Cueva #2"         | `cueva \#2`         | true
  bote         | "bote"      | "BOTE"      | "Bote"             | "bo\u{ad}te"        | false
  here         | "aquí"      | "AQUÍ"      | "Aqui\u{301}"      | "a\u{200d}quí"      | false
  old_man      | "viejo"     | "VIEJO"     | "Viejo"            | "vie\u{ad}jo"       | true
}

// The other two are only ever wordings.
const topic_words: List<Word> = [:faro, :llave, :potato, :father, :rosa, :cueva, :bote]

// One character has a topic's name, which mustn't make them that topic.
const cast: List<Word> = [:rosa, :old_man]

// Brackets that fail to highlight a word, and what the report says of the first one.
table Slip        | before: Str | after: Str | complaint: Str? {
  unclosed        | "["         | ""         | "this [ is never closed"
  unclosed_hiding | "[eso|"     | ""         | "this [ is never closed"
  escaped_close   | "["         | `\]`       | "this [ is never closed"
  escaped         | `\[`        | `\]`       | none
  no_topic        | "["         | "| ]"      | "this highlight has a blank wording or topic"
  no_wording      | "[|"        | "]"        | "this highlight has a blank wording or topic"
  extra_bar       | "[eso|"     | "|eso]"    | "this highlight has more than one |"
}

// A word on a line, in one of its spellings and without any extra spaces.
pub data Phrase { word: Word, spelled: Text, line: Int }
pub data Mark { topic: Word, wording: Phrase }
pub data Complaint { line: Int, column: Int, message: Text }

// The opening scene, which has no character, a reply or a meeting.
pub data Scene {
  is_meeting: Bool = false,
  character: Word? = none,
  spelled: Text = "",  // The character's name, as this heading has it.
  line: Int = 0,
  needs: List<Word> = [],
  marks: List<Mark> = [],
  plain: List<Phrase> = [],  // The words that aren't highlighted.
}

pub data Game {
  text: Text = "",
  scenes: List<Scene> = [],
  names: Map<Word, Text> = Map(),  // Each topic, as it was first spelled.
  complaints: List<Complaint> = [],
}

type Writer { rng: Rng, draws_spaces: Bool = true, game: Game = Game {}, line: Int = 0 }

// Even with meetings allowed, a few games have none.
pub fn Game.new(seed: u64, with_meetings: Bool = false) -> Game {
  var writer = Writer { rng: random.new(seed) }
  writer.add_scene(Scene {})
  for _ in 0..writer.rng.below(if with_meetings { 16 } else { 12 }) {
    scene = writer.draw_heading(with_meetings and writer.rng.chance(0.35))
    writer.add_scene(scene)
  }

  var game = writer.game
  if writer.rng.chance(0.5) { game.text = game.text.trim_suffix("\n") }
  if writer.rng.chance(0.3) { game.text = "\u{feff}" + game.text.replace("\n", "\r\n") }
  game
}

const villagers: List<Word> = [:rosa, :old_man, :father, :potato]

// A game with long trails that cross between four characters. Each scene teaches a new topic, and
// some repeat an earlier heading.
pub fn Game.errand(seed: u64, with_meetings: Bool) -> Game {
  var writer = Writer { rng: random.new(seed), draws_spaces: false }
  writer.add_lesson(Scene {}, Word.all[0])
  for at in 1..Word.all.size {
    character = writer.phrase(villagers)
    is_met = writer.game.scenes.any(scene => scene.character == character.word)
    is_meeting = with_meetings and (not is_met or writer.rng.chance(0.2))
    var needs = List<Word>()
    for _ in 0..writer.rng.below(3) + if is_meeting { 0 } else { 1 } {
      needs.push_unique(writer.pick(Word.all[..at]))
    }

    earlier = writer.game.scenes.last_where(
      scene => scene.character == character.word and scene.is_meeting == is_meeting
    )
    if earlier is some(twin) and writer.rng.chance(0.3) { needs = twin.needs.reversed() }

    scene = writer.add_heading(is_meeting, character, needs, needs.map(need => " {need.lower} "))
    writer.add_lesson(scene, Word.all[at])
  }

  writer.game
}

fn Writer.add_lesson(edit self, take scene: Scene, topic: Word) {
  @line += 1
  name = @name([topic])
  scene.marks.push(Mark { topic, wording: name })
  @game.text.add("[{name.spelled}]\n")
  @game.scenes.push(scene)
}

fn Writer.pick<T: Copy>(edit self, choices: [T]) -> T { choices[@rng.below(choices.size)] }

fn Writer.phrase(edit self, words: [Word]) -> Phrase {
  word = @pick(words)
  spelled = @pick([word.lower, word.upper, word.decomposed, word.disguised])
  Phrase { word, spelled, line: @line }
}

fn Writer.name(edit self, words: [Word]) -> Phrase {
  name = @phrase(words)
  if not @game.names.has(name.word) { @game.names[name.word] = name.spelled }
  name
}

fn Writer.spaced(edit self, text: Str) -> Text {
  if @draws_spaces and @rng.chance(0.3) { " {text.replace(" ", "\u{a0}\t")}  " } else { text }
}

// Most needs are highlighted further up, or few replies would be reachable. With only two
// characters, some scenes have the same heading.
fn Writer.draw_heading(edit self, is_meeting: Bool) -> Scene {
  character = @phrase(cast)
  taught = Set.of(@game.scenes.flat_map(scene => scene.marks.map(mark => mark.topic))).keys()
  var needs = List<Word>(), names = List<Text>()
  count = if is_meeting { @pick([0, 0, 1, 1, 1, 2, 3]) } else { @pick([1, 1, 1, 2, 2, 3, 4, 5]) }
  for _ in 0..count {
    is_blind = taught.is_empty() or @rng.chance(0.15)
    name = if is_blind { @name(topic_words) } else { @name(taught.last_items(4)) }
    needs.push_unique(name.word)
    names.push(@spaced(name.spelled))
  }

  @add_heading(is_meeting, character, needs, names)
}

// The names are the needs as they're to be written, which may repeat one.
fn Writer.add_heading(
  edit self,
  is_meeting: Bool,
  character: Phrase,
  needs: [Word],
  names: [Text],
) -> Scene {
  @line += 1
  arrow = if is_meeting { ">>" } else { ">" }
  topics = if names.is_empty() { "" } else { ":{names.join("+")}" }
  heading = "{@spaced(arrow)}{@spaced(character.spelled)}{topics}\n"
  @game.text.add(heading)
  Scene { is_meeting, character: character.word, spelled: character.spelled, line: @line, needs }
}

fn Writer.add_scene(edit self, take scene: Scene) {
  for _ in 0..@pick([0, 1, 1, 2, 2, 3, 3, 4]) {
    @line += 1
    var text: Text = @pick(["", "", "", "\t—¡Ñó! > #1 ", `\> `, `\# `])
    if @rng.chance(0.1) {
      text = "{@spaced("#")}[{@phrase(Word.all).spelled}] [{@phrase(Word.all).spelled}"
    } else {
      for index in 0..@rng.below(5) {
        if index > 0 { text.add(", ") }
        if @rng.chance(0.4) {
          @add_mark(edit scene, edit text)
        } else {
          @add_plain(edit scene, edit text)
        }
      }
    }

    @game.text.add("{text}\n")
  }

  @game.scenes.push(scene)
}

fn Writer.add_mark(edit self, edit scene: Scene, edit text: Text) {
  name = @name(topic_words)
  if @rng.chance(0.5) {
    scene.marks.push(Mark { topic: name.word, wording: name })
    text.add("[{@spaced(name.spelled)}]")
  } else {
    wording = @phrase(Word.all)
    scene.marks.push(Mark { topic: name.word, wording })
    text.add("[{@spaced(wording.spelled)}|{@spaced(name.spelled)}]")
  }

  if @rng.chance(0.03) {
    @complain(text, "this ] closes nothing")
    text.add("]")
  }
}

fn Writer.add_plain(edit self, edit scene: Scene, edit text: Text) {
  phrase = @phrase(Word.all)
  scene.plain.push(phrase)
  if @rng.chance(0.3) {
    slip = @pick(Slip.all)
    if slip.complaint is some(message) { @complain(text, message) }
    text.add("{slip.before}{@spaced(phrase.spelled)}{slip.after}")
  } else {
    text.add(@spaced(phrase.spelled))
  }
}

fn Writer.complain(edit self, line_so_far: Str, message: Str) {
  @game.complaints.push(Complaint { line: @line, column: line_so_far.char_count() + 1, message })
}

pub fn Game.name(self, topic: Word) -> Text { @names.get(topic) else panic("this isn't a topic") }

pub fn Scene.teaches(self, topic: Word) -> Bool { @marks.any(mark => mark.topic == topic) }

pub fn Scene.is_heard_with(self, other: Scene) -> Bool {
  @character == other.character
    and @is_meeting == other.is_meeting
    and Set.of(@needs) == Set.of(other.needs)
}

pub fn Game.has_meetings(self) -> Bool { @scenes.any(scene => scene.is_meeting) }

// Returns the character who has to be met before this scene.
pub fn Game.asks(self, scene: Scene) -> Word? {
  if @has_meetings() and not scene.is_meeting { scene.character } else { none }
}

// The round in which each topic is learned, each character met and each scene heard, in that order.
pub data Player {
  known: Map<Word, Int> = Map(),
  met: Map<Word, Int> = Map(),
  heard: Map<Scene, Int> = Map(),
}

pub fn Game.can_hear(self, scene: Scene, player: Player) -> Bool {
  if @asks(scene) is some(character) and not player.met.has(character) { return false }
  scene.needs.all(word => player.known.has(word))
}

// Plays as someone who can only hear these scenes.
pub fn Game.play_only(self, scenes: [Scene]) -> Player {
  var player = Player {}
  for round in 0..=scenes.size {
    due = scenes.filter(
      scene => (scene.character is none) == (round == 0)
        and not player.heard.has(scene)
        and @can_hear(scene, player)
    )
    for scene in due {
      player.heard[scene] = round
      if scene.is_meeting and scene.character is some(who) and not player.met.has(who) {
        player.met[who] = round
      }

      for mark in scene.marks {
        if not player.known.has(mark.topic) { player.known[mark.topic] = round }
      }
    }
  }

  player
}

pub fn Game.play(self) -> Player { @play_only(@scenes) }

// Every control character that isn't whitespace, and all that Unicode says to draw as nothing.
pub fn invisible_chars() -> List<Char> {
  var chars = List<Char>()
  for property in ["Control", "Default_Ignorable_Code_Point"] {
    ranges = unicode.property_ranges(property) else panic("Unicode has this property")
    for range in ranges.chunks(2) {
      for code in range[0]..=range[1] { chars.push(Char.of(u32(code)) else panic("it is one")) }
    }
  }

  chars.filter(char => not char.is_space())
}

test "the games reach the hard cases" {
  var deep = 0, wide = 0, cut_off = 0, mixed = 0
  for seed in 0..200 {
    game = Game(u64(seed))
    known = game.play().known
    if known.any((_, round) => round >= 3) { deep += 1 }
    for index, scene in game.scenes {
      is_essential =
        game.play_only(game.scenes[..index] + game.scenes[index + 1..]).known.size < known.size
      if is_essential and scene.needs.size >= 3 { wide += 1 }
      if scene.needs.any(need => known.has(need)) and scene.needs.any(need => not known.has(need)) {
        cut_off += 1
      }

      mixed += scene.marks.count(
        mark => game.complaints.any(each => each.line == mark.wording.line)
      )
    }
  }

  expect deep >= 10 and wide >= 10 and cut_off >= 10 and mixed >= 10
}

test "the games with meetings reach the hard cases" {
  var deep = 0, delayed = 0, shut_out = 0, tied = 0
  for seed in 0..200 {
    game = Game(u64(seed), with_meetings: true)
    player = game.play()
    if player.met.any((_, round) => round >= 3) { deep += 1 }
    for scene in game.scenes.filter(each => each.needs.all(word => player.known.has(word))) {
      who = game.asks(scene) else continue
      met = player.met.get(who) else {
        shut_out += 1
        continue
      }

      if scene.needs.all(word => player.known.get(word) is some(round) and round < met) {
        delayed += 1
      }
    }

    for who, met in player.met {
      meetings = player.heard.count(
        (scene, round) => scene.is_meeting and scene.character == who and round == met
      )
      if meetings > 1 { tied += 1 }
    }
  }

  expect deep >= 10 and delayed >= 10 and shut_out >= 10 and tied >= 10
}
