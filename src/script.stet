// A game's dialogue: what each passage needs the player to know, and what it teaches.
import ./names { key_of, single_spaced }

pub type TopicId = Size      // A position in `Script.topics`.
pub type CharacterId = Size  // A position in `Script.characters`.
pub type PassageId = Size    // A position in `Script.passages`.

pub const opening_scene: PassageId = 0

pub data Topic {
  name: Text,  // As it was first spelled.
  needed_by: List<PassageId> = [],
}

pub data Character { replies: List<PassageId> = [] }

pub data Highlight { topic: TopicId, wording: Text, line: Int }

// Who a heading names, and how it spells them.
pub data Speaker { character: CharacterId, name: Text, line: Int }

pub type Origin = opening_scene | reply(Speaker) | meeting(Speaker)

pub fn Origin.speaker(self) -> read Speaker? {
  match self {
    :opening_scene => none
    :reply(speaker) | :meeting(speaker) => speaker
  }
}

pub data Passage { origin: Origin, needs: List<TopicId>, highlights: List<Highlight> }

pub type Script {
  pub readonly topics: List<Topic> = [],
  pub readonly characters: List<Character> = [],
  pub readonly passages: List<Passage>,
  pub readonly has_meetings: Bool = false,
  pub readonly free_meetings: List<PassageId> = [],  // Those that need no topic.
  topic_by_key: Map<Text, TopicId> = Map(),
  character_by_key: Map<Text, CharacterId> = Map(),
}
  // The opening scene comes first and needs no topic, and a reply always needs one.
  claim @passages.size > 0
  claim every id, passage in @passages {
    (passage.origin is :opening_scene) == (id == opening_scene)
      and (passage.origin is :meeting(_) or passage.needs.is_empty() == (id == opening_scene))
  }
  claim every passage in @passages { passage.needs.all_distinct(need => need) }
  claim @has_meetings == any passage in @passages { passage.origin is :meeting(_) }
  claim every id in @free_meetings { id < @passages.size }
  claim every id, passage in @passages {
    if id != opening_scene and passage.needs.is_empty() { @free_meetings.has(id) }
  }
  claim every _, topic in @topic_by_key { topic < @topics.size }

  // Names with different keys are never the same topic.
  claim every key, topic in @topic_by_key {
    every other_key, other in @topic_by_key {
      if topic == other { key == other_key }
    }
  }
  claim every passage in @passages {
    every highlight in passage.highlights { highlight.topic < @topics.size }
  }
  claim every topic in @topics {
    every id in topic.needed_by { id < @passages.size }
  }
  claim every id, passage in @passages {
    every need in passage.needs { need < @topics.size and @topics[need].needed_by.has(id) }
  }

  // The same goes for characters.
  claim every _, character in @character_by_key { character < @characters.size }
  claim every key, character in @character_by_key {
    every other_key, other in @character_by_key {
      if character == other { key == other_key }
    }
  }
  claim every character in @characters {
    every id in character.replies { id < @passages.size }
  }
  claim every id, passage in @passages {
    match passage.origin {
      :opening_scene => true
      :reply(speaker) =>
        speaker.character < @characters.size and @characters[speaker.character].replies.has(id)
      :meeting(speaker) => speaker.character < @characters.size
    }
  }

pub fn Script.new() -> Script {
  Script { passages: [Passage { origin: :opening_scene, needs: [], highlights: [] }] }
}

pub spec fn Script.is_named(self, topic: Int, name: Str) -> Bool {
  key_of(name) returns _ and @topic_by_key.get(key_of(name)) is some(found) and found == topic
}

pub spec fn Script.is_called(self, character: Int, name: Str) -> Bool {
  key_of(name) returns _
    and @character_by_key.get(key_of(name)) is some(found)
    and found == character
}

pub spec fn Script.has_topic(self, name: Str) -> Bool {
  key_of(name) returns _ and @topic_by_key.has(key_of(name))
}

pub spec fn Script.has_character(self, name: Str) -> Bool {
  key_of(name) returns _ and @character_by_key.has(key_of(name))
}

pub spec fn Script.keeps_names_of(self, earlier: Script) -> Bool {
  (every topic: TopicId {
    every name: Str {
      if earlier.is_named(topic, name) { @is_named(topic, name) }
    }
  })
    and every character: CharacterId {
      every name: Str {
        if earlier.is_called(character, name) { @is_called(character, name) }
      }
    }
}

pub fn Script.find_topic(self, name: Str) -> TopicId? { @topic_by_key.get(key_of(name)) }

pub fn Script.find_character(self, name: Str) -> CharacterId? {
  @character_by_key.get(key_of(name))
}

// Returns the topic with this name, and adds it if it's new.
pub fn Script.topic_named(edit self, name: Str) -> TopicId {
  claim @is_named(result, name) and @keeps_names_of(old self)
  claim @passages == old @passages

  key = key_of(name)
  if @topic_by_key.get(key) is some(topic) { return topic }

  @topic_by_key[key] = @topics.size
  @topics.push(Topic { name: single_spaced(name) })
  @topics.size - 1
}

// The same for a character, whose name is compared as a topic's is.
pub fn Script.character_called(edit self, name: Str) -> CharacterId {
  claim @is_called(result, name) and @keeps_names_of(old self)
  claim @passages == old @passages

  key = key_of(name)
  if @character_by_key.get(key) is some(character) { return character }

  @character_by_key[key] = @characters.size
  @characters.push(Character {})
  @characters.size - 1
}

pub fn Script.start_passage(edit self, take origin: Origin, take needs: List<TopicId>) {
  require origin.speaker() is some(speaker) and speaker.character < @characters.size
  require origin is :meeting(_) or not needs.is_empty()
  require every need in needs { need < @topics.size }
  proved require needs.all_distinct(need => need)
  claim @keeps_names_of(old self)
  claim @passages
    == old @passages + [Passage { origin: old origin, needs: old needs, highlights: [] }]

  for at, need in needs {
    invariant every topic in needs[..at] { @topics[topic].needed_by.has(@passages.size) }

    @topics[need].needed_by.push(@passages.size)
  }

  if origin is :reply(asked) { @characters[asked.character].replies.push(@passages.size) }
  if origin is :meeting(_) { @has_meetings = true }
  if needs.is_empty() { @free_meetings.push(@passages.size) }
  @passages.push(Passage { origin, needs, highlights: [] })
}

pub spec fn Script.last_highlights(self) -> [Highlight] { @passages[@passages.size - 1].highlights }

// The passages are as they were, but for the last one's highlights.
pub spec fn Script.grows_last_passage_of(self, earlier: Script) -> Bool {
  @passages.size == earlier.passages.size and every id, passage in @passages {
    passage.origin == earlier.passages[id].origin
      and passage.needs == earlier.passages[id].needs
      and (id == @passages.size - 1 or passage.highlights == earlier.passages[id].highlights)
  }
}

// Adds it to the passage that was started last.
pub fn Script.add_highlight(edit self, take highlight: Highlight) {
  require highlight.topic < @topics.size
  claim @keeps_names_of(old self) and @grows_last_passage_of(old self)
  claim @last_highlights() == (old self).last_highlights() + [old highlight]

  @passages[@passages.size - 1].highlights.push(highlight)
}

pub fn Passage.teaches(self, topic: TopicId) -> Bool {
  @highlights.any(highlight => highlight.topic == topic)
}

pub fn Passage.meets(self, character: CharacterId) -> Bool {
  @origin is :meeting(speaker) and speaker.character == character
}

// Returns the character who has to be met before this passage can be heard. In a script with no
// meeting, everyone can be asked from the start.
pub fn Script.must_meet(self, passage: Passage) -> CharacterId? {
  spec is_any_met = any other in @passages { other.origin is :meeting(_) }
  claim match passage.origin {
    :reply(asked) => if is_any_met { result == asked.character } else { result is none }
    :opening_scene | :meeting(_) => result is none
  }

  if @has_meetings and passage.origin is :reply(speaker) { speaker.character } else { none }
}

test "a topic's case, spacing and Unicode form don't matter" {
  var script = Script()
  topic = script.topic_named(" Doña  Rosa ")
  expect script.topic_named(each("DOÑA ROSA", "don\u{303}a rosa", "doña\u{a0}\trosa")) == topic
  expect script.topics == [Topic { name: "Doña Rosa" }]
}

test "a topic's accents matter" {
  var script = Script()
  potato = script.topic_named("papa")
  expect script.topic_named("papá") != potato
}

test "a character's name is compared as a topic's is, but isn't one" {
  var script = Script()
  rosa = script.character_called(" Doña  Rosa ")
  expect script.character_called(each("DOÑA ROSA", "don\u{303}a ro\u{ad}sa")) == rosa
  expect script.character_called("Dona Rosa") != rosa
  expect script.topics.is_empty()
}
