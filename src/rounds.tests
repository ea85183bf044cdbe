import ./games { Game }
import ./parser

fn played(text: Str) -> Progress { play(parser.parse(text).script) }

test "a reply waits for the last of its topics, wherever it stands in the script" {
  expect played("[a]\n> X: a + c\n> Y: b\n[c]\n> Z: a\n[b]").heard_in == [0, 3, 2, 1]
}

test "replies can't unlock themselves or each other" {
  expect played("[a]\n> X: b\n[c]\n> Y: c\n[b]\n> Z: a + d\n[d]").heard_in == [0, none, none, none]
}

test "a hidden topic is learned, and its wording isn't" {
  expect played("[el viejo|farero]\n> X: farero\n> Y: el viejo").heard_in == [0, 1, none]
}

test "a soft hyphen or an escape in a highlight doesn't make it another topic" {
  expect played(each("[fa\u{ad}ro #2]", `[faro \#2]`) + "\n> X: faro #2").heard_in == [0, 1]
}

test "neither an unclosed highlight nor a mention unlocks anything" {
  expect played(each("[faro", "faro", "[luz|faro", "") + "\n> X: faro").heard_in == [0, none]
}

test "the first reply in the script wins a tie" {
  expect played("[a] [b]\n> X: b\n[c]\n> Y: a\n[c]").lessons[2] == Hearing { passage: 1, round: 1 }
}

test "a meeting that needs no topic is heard in round 1, and a reply after it" {
  expect played("[a]\n> X: a\n>> x").heard_in == [0, 2, 1]
  expect played(">> X\n[a]\n> X: a").heard_in == [0, 1, 2]
}

test "one meeting makes everyone need one" {
  expect played("[a]\n> X: a\n[b]\n>> Y: b").heard_in == [0, none, none]
}

test "a character can't be met through their own reply" {
  expect played("[a]\n>> X: b\n> X: a\n[b]").heard_in == [0, none, none]
}

test "any one meeting is enough, and the others are still heard" {
  progress = played("[a]\n>> X: b\n>> X: never\n> X: a\n[b]\n>> X: a\n>> X")
  expect progress.heard_in == [0, 3, none, 2, 1, 1]
  expect progress.meetings == [Hearing { passage: 4, round: 1 }]
}

test "meeting a character doesn't teach their name, nor the other way around" {
  expect played(">> X\n> X: X").heard_in == [0, 1, none]
  expect played("[X]\n>> Y\n> X: X").heard_in == [0, 1, none]
}

test "everything comes in the same round as for the slow player" (seed: u64) {
  game = Game(seed, with_meetings: each(false, true))
  progress = played(game.text)
  expected = game.play()
  cast = Set.of(game.scenes.filter_map(scene => scene.character)).keys()
  expect progress.lessons.map(lesson => lesson?.round)
    == game.names.keys().map(word => expected.known.get(word))
  expect progress.meetings.map(meeting => meeting?.round) == cast.map(who => expected.met.get(who))
  expect progress.heard_in == game.scenes.map(scene => expected.heard.get(scene))
}

test "skipping a reply leaves the other routes open" {
  parsed = parser.parse("[a]\n> W: a\n[b] [c]\n> X: a\n[b]\n> Y: b\n> Z: c")
  expect play_without(parsed.script, Set.of([1])).heard_in == [0, none, 1, 2, none]
}
