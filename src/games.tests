// Small generated games, and a slow player that works from SPEC.md's words alone.

pub type Word = faro | llave | niebla | bote | cueva

pub data Reply { asked: Word, also_needed: Word?, highlighted: [Word?; 2], mentioned: Word? }
pub data Game { opening: Word, replies: List<Reply> }

pub fn Reply.needs(self) -> List<Word> {
  if @also_needed is some(word) { [@asked, word] } else { [@asked] }
}

pub fn Reply.teaches(self) -> List<Word> { @highlighted.filter_map(word => word) }

// Reply i is spoken by the character Ci. Its heading is on line 2i + 2, and its dialogue is next.
pub fn Game.text(self) -> Text {
  var text = "Mira: [{@opening}].\n"
  for index, reply in @replies {
    text.add("> C{index}: {reply.needs().map(word => word.name).join(" + ")}\n")
    if reply.highlighted[0] is some(word) { text.add("[{word}], ") }
    if reply.highlighted[1] is some(word) { text.add("[eso|{word}], ") }
    if reply.mentioned is some(word) { text.add("{word}, ") }
    text.add("po.\n")
  }

  text
}

// Returns the round in which each topic is learned.
pub fn Game.rounds(self) -> Map<Word, Int> {
  var known = Map.of_pairs([(@opening, 0)])
  for round in 1..=Word.all.size {
    heard = @replies.filter(reply => reply.needs().all(word => known.has(word)))
    for word in heard.flat_map(reply => reply.teaches()) {
      if not known.has(word) { known[word] = round }
    }
  }

  known
}
