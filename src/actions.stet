// An action is one thing that the player does: watching the opening scene, asking a question or
// meeting someone. They then hear all the passages with that heading, and never one without the
// rest.
import ./script { CharacterId, Passage, PassageId, Script, TopicId }

pub type ActionId = Size

type HeadingKey =
  | opening_scene
  | reply(CharacterId, List<TopicId>)
  | meeting(CharacterId, List<TopicId>)

pub type Actions {
  pub readonly of_passage: List<ActionId>,
  passages: List<List<PassageId>>,  // For each action.
  teaching: List<Set<ActionId>>,    // For each topic.
}

// The headings are of the same kind, and name the same character and the same topics.
pub spec fn are_heard_together(one: Passage, other: Passage) -> Bool {
  (one.origin is :meeting(_)) == (other.origin is :meeting(_))
    and one.origin.speaker()?.character == other.origin.speaker()?.character
    and (every need in one.needs { other.needs.has(need) })
    and every need in other.needs { one.needs.has(need) }
}

pub spec fn Actions.are_of(self, script: Script) -> Bool {
  @of_passage.size == script.passages.size and every id, passage in script.passages {
    every other_id, other in script.passages {
      (@of_passage[id] == @of_passage[other_id]) == are_heard_together(passage, other)
    }
  }
}

pub fn Actions.new(script: Script) -> Actions {
  claim result.are_of(script)

  var ids = Map<HeadingKey, ActionId>()
  var all = Actions {
    of_passage: [],
    passages: [],
    teaching: List.filled(script.topics.size, Set()),
  }

  for id, passage in script.passages {
    invariant all.of_passage.size == id and every done in 0..id {
      ids.get(heading_key(script.passages[done])) == all.of_passage[done]
    }

    invariant every _, action in ids { action < all.passages.size }
    invariant every key, action in ids {
      every other_key, other in ids {
        if action == other { key == other_key }
      }
    }

    action: ActionId = ids.get_or_insert(heading_key(passage), all.passages.size)
    if action == all.passages.size { all.passages.push([]) }
    all.of_passage.push(action)
    all.passages[action].push(id)
    for highlight in passage.highlights { all.teaching[highlight.topic].add(action) }
  }

  prove every id in 0..script.passages.size {
    every other in 0..script.passages.size {
      (all.of_passage[id] == all.of_passage[other])
        == are_heard_together(script.passages[id], script.passages[other])
    }
  } by {
    keys_tell_headings(script, id, other)
  }

  all
}

proof fn keys_tell_headings(script: Script, id: Int, other: Int) {
  require 0 <= id < script.passages.size, 0 <= other < script.passages.size
  claim (heading_key(script.passages[id]) == heading_key(script.passages[other]))
    == are_heard_together(script.passages[id], script.passages[other])

  if are_heard_together(script.passages[id], script.passages[other]) {
    same_members_sorted(
      script.passages[id].needs.sorted(),
      script.passages[other].needs.sorted(),
      (a, b) => a < b,
    )
  }
}

fn heading_key(passage: Passage) -> HeadingKey {
  match passage.origin {
    :opening_scene => :opening_scene
    :reply(speaker) => :reply(speaker.character, passage.needs.sorted())
    :meeting(speaker) => :meeting(speaker.character, passage.needs.sorted())
  }
}

// Whether the topic is highlighted in this passage, or in one that's heard with it.
pub fn Actions.teaches(self, passage: PassageId, topic: TopicId) -> Bool {
  @teaching[topic].has(@of_passage[passage])
}

// Returns the passages that can't be heard without learning the topic at the same time.
pub fn Actions.teachers_of(self, topic: TopicId) -> Set<PassageId> {
  var teachers = Set<PassageId>()
  for action in @teaching[topic] { teachers.extend(@passages[action]) }
  teachers
}
