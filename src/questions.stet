// Groups the replies that have the same heading, since the player can't hear one without the rest.
// Meetings are grouped in the same way, but never with a reply.
import ./script { CharacterId, Passage, PassageId, Script, TopicId }

pub type QuestionId = Size

type HeadingKey =
  | opening_scene
  | reply(CharacterId, List<TopicId>)
  | meeting(CharacterId, List<TopicId>)

pub type Questions {
  pub readonly asked_in: List<QuestionId>,  // For each passage.
  replies: List<List<PassageId>>,           // For each question.
  teaching: List<Set<QuestionId>>,          // For each topic.
}

// The headings are of the same kind, and name the same character and the same topics.
pub spec fn are_heard_together(one: Passage, other: Passage) -> Bool {
  (one.origin is :meeting(_)) == (other.origin is :meeting(_))
    and one.origin.speaker()?.character == other.origin.speaker()?.character
    and (every need in one.needs { other.needs.has(need) })
    and every need in other.needs { one.needs.has(need) }
}

pub spec fn Questions.are_of(self, script: Script) -> Bool {
  @asked_in.size == script.passages.size and every id, passage in script.passages {
    every other_id, other in script.passages {
      (@asked_in[id] == @asked_in[other_id]) == are_heard_together(passage, other)
    }
  }
}

pub fn Questions.new(script: Script) -> Questions {
  claim result.are_of(script)

  var ids = Map<HeadingKey, QuestionId>()
  var all = Questions {
    asked_in: [],
    replies: [],
    teaching: List.filled(script.topics.size, Set()),
  }

  for id, passage in script.passages {
    invariant all.asked_in.size == id and every done in 0..id {
      ids.get(heading_key(script.passages[done])) == all.asked_in[done]
    }

    invariant every _, question in ids { question < all.replies.size }
    invariant every key, question in ids {
      every other_key, other in ids {
        if question == other { key == other_key }
      }
    }

    question: QuestionId = ids.get_or_insert(heading_key(passage), all.replies.size)
    if question == all.replies.size { all.replies.push([]) }
    all.asked_in.push(question)
    all.replies[question].push(id)
    for highlight in passage.highlights { all.teaching[highlight.topic].add(question) }
  }

  prove every id in 0..script.passages.size {
    every other in 0..script.passages.size {
      (all.asked_in[id] == all.asked_in[other])
        == are_heard_together(script.passages[id], script.passages[other])
    }
  } by {
    keys_tell_headings(script, id, other)
  }

  all
}

proof fn keys_tell_headings(script: Script, id: Int, other: Int) {
  require 0 <= id < script.passages.size, 0 <= other < script.passages.size
  claim (heading_key(script.passages[id]) == heading_key(script.passages[other]))
    == are_heard_together(script.passages[id], script.passages[other])

  if are_heard_together(script.passages[id], script.passages[other]) {
    same_members_sorted(
      script.passages[id].needs.sorted(),
      script.passages[other].needs.sorted(),
      (a, b) => a < b,
    )
  }
}

fn heading_key(passage: Passage) -> HeadingKey {
  match passage.origin {
    :opening_scene => :opening_scene
    :reply(speaker) => :reply(speaker.character, passage.needs.sorted())
    :meeting(speaker) => :meeting(speaker.character, passage.needs.sorted())
  }
}

// Whether the topic is highlighted in this passage, or in one that's heard with it.
pub fn Questions.teaches(self, passage: PassageId, topic: TopicId) -> Bool {
  @teaching[topic].has(@asked_in[passage])
}

// Returns the passages that can't be heard without learning the topic at the same time.
pub fn Questions.teachers_of(self, topic: TopicId) -> Set<PassageId> {
  var teachers = Set<PassageId>()
  for question in @teaching[topic] { teachers.extend(@replies[question]) }
  teachers
}
