import ./games { Game }

// Returns each forgotten mention as its line and its topic's name.
fn forgotten(text: Str) -> List<Text> {
  parsed = parser.parse(text)
  find_forgotten(parsed.script, parsed.plain_texts, rounds.play(parsed.script))
    .map(mention => "{mention.line} {parsed.script.topics[mention.topic].name}")
}

test "a passage's first mention of each topic is reported" {
  expect forgotten("bote y faro\nfaro\n> X: faro\nbote\n> Y: bote")
    == ["1 bote", "1 faro", "4 bote"]
}

test "the text of a broken mark is ordinary text" {
  expect forgotten(each("[faro", "[faro|]", "[faro y [a]") + "\n> X: faro") == ["1 faro"]
}

test "comments, headings and highlighted wordings hold no mentions" {
  expect forgotten("# faro\n[luz del faro|luz]\n> faro: luz\n> X: faro").is_empty()
}

test "a topic that the player is sure to know needs no highlight" {
  expect forgotten("[a] [b]\n> X: a\nb").is_empty()  // From the opening scene.
  expect forgotten("[a]\n> X: a\nb\n[b]").is_empty()  // From the same reply.
  expect forgotten("> X: b\nb").is_empty()  // From the question.
  expect forgotten("[a]\n> X: a\n[b]\n> Y: b\n[c]\n> Z: c\nb").is_empty()  // On the way here.
  expect forgotten("[a]\n> X: a\n[b] [c]\n> Z: c + never\nb").is_empty()  // Beside a needed topic.
}

test "a mention is reported if any route gets there without its topic" {
  expect forgotten("[a]\n> X: a\n[b] [c]\n> Y: a\n[c]\n> Z: c\nb") == ["7 b"]
}

test "a wording that hid a topic is a mention of it, unless it's short" {
  expect forgotten("[a] ella\nel viejo\n> X: a\n[ella|Rosa] [viejo|farero]") == ["2 farero"]
}

test "a reachable mention is reported just if it can be read without its topic" (game: Game) {
  reported = forgotten(game.text())
  known = game.rounds()
  for index, reply in game.replies {
    word = reply.mentioned else continue
    if not reply.needs().all(need => known.has(need)) { continue }

    // A word that's never highlighted or asked about is no topic at all.
    is_topic = known.has(word)
      or game.replies.any(other => other.needs().has(word) or other.teaches().has(word))
    avoiding = Game { ..game, replies: game.replies.filter(other => not other.teaches().has(word)) }
    can_miss_it = game.opening != word
      and not reply.teaches().has(word)
      and reply.needs().all(need => avoiding.rounds().has(need))
    expect reported.has("{2 * index + 3} {word}") == (is_topic and can_miss_it)
  }
}
