// Plays a script in rounds. Round 0 is the opening scene, and in each later round the player hears
// every meeting and reply whose topics were all learned in earlier ones. If the script has
// meetings, a reply's character has to have been met in an earlier one too.
part proofs/rounds

import ./script { CharacterId, Passage, PassageId, Script, TopicId, opening_scene }

// A passage, and the round in which it's heard.
pub data Hearing { passage: PassageId, round: Int }

pub data Progress {
  lessons: List<Hearing?>,   // Where each topic is first learned.
  meetings: List<Hearing?>,  // Where each character is first met.
  heard_in: List<Int?>,      // The round of each passage.
}

pub fn Progress.knows(self, topic: TopicId) -> Bool { @lessons[topic] is not none }
pub fn Progress.has_met(self, character: CharacterId) -> Bool { @meetings[character] is not none }
pub fn Progress.has_heard(self, passage: PassageId) -> Bool { @heard_in[passage] is not none }

pub fn Progress.unheard_count(self) -> Int { @heard_in.count(round => round is none) }

// Returns the characters who can be met, by the round and then the line of their earliest meeting.
pub fn Progress.in_meeting_order(self) -> List<(CharacterId, Hearing)> {
  claim every (character, first) in result {
    character < @meetings.size and @meetings[character] == first
  }

  claim every character, meeting in @meetings {
    if meeting is some(first) { result.has((character, first)) }
  }

  var met = List<(CharacterId, Hearing)>()
  for character, meeting in @meetings {
    if meeting is some(first) { met.push((character, first)) }
  }

  met.sorted_by(((_, first)) => (first.round, first.passage))
}

pub spec fn fits(script: Script, progress: Progress) -> Bool {
  progress.lessons.size == script.topics.size
    and progress.meetings.size == script.characters.size
    and progress.heard_in.size == script.passages.size
}

pub spec fn came_before(hearings: [Hearing?], id: Size, round: Int) -> Bool {
  id < hearings.size and hearings[id] is some(hearing) and hearing.round < round
}

pub spec fn is_ready(script: Script, progress: Progress, passage: Passage, round: Int) -> Bool {
  (round > 0 or passage.origin is :opening_scene)
    and (every need in passage.needs { came_before(progress.lessons, need, round) })
    and if script.must_meet(passage) is some(character) {
      came_before(progress.meetings, character, round)
    }
}

// Each known topic is highlighted in a passage that was heard, and each character who's met has a
// meeting that was. All that a heard passage needs came in an earlier round. So passages can't
// unlock each other in a circle.
pub spec fn is_earned(script: Script, progress: Progress) -> Bool {
  fits(script, progress)
    and (every topic, learned in progress.lessons {
      if learned is some(lesson) {
        lesson.passage < script.passages.size
          and script.passages[lesson.passage].teaches(topic)
          and progress.heard_in[lesson.passage] == lesson.round
      }
    })
    and (every character, met in progress.meetings {
      if met is some(meeting) {
        meeting.passage < script.passages.size
          and script.passages[meeting.passage].meets(character)
          and progress.heard_in[meeting.passage] == meeting.round
      }
    })
    and every id, heard in progress.heard_in {
      if heard is some(round) {
        round >= 0 and is_ready(script, progress, script.passages[id], round)
      }
    }
}

// No passage could have been heard a round sooner. Once it's heard, its highlights are known, and
// if it's a meeting, its character is met.
pub spec fn is_prompt(script: Script, progress: Progress) -> Bool {
  fits(script, progress) and every id, heard in progress.heard_in {
    if heard is some(round) {
      (round == 0 or not is_ready(script, progress, script.passages[id], round - 1))
        and (if script.passages[id].origin is :meeting(speaker) {
          came_before(progress.meetings, speaker.character, round + 1)
        })
        and every highlight in script.passages[id].highlights {
          progress.lessons[highlight.topic] is some(lesson) and lesson.round <= round
        }
    }
  }
}

// The player ends up with all that the passage needs.
pub spec fn is_open(script: Script, progress: Progress, passage: Passage) -> Bool {
  (every need in passage.needs { progress.lessons.get(need) is some(some(_)) })
    and if script.must_meet(passage) is some(character) {
      progress.meetings.get(character) is some(some(_))
    }
}

// The rounds didn't stop while there was anything left to ask.
pub spec fn is_finished(script: Script, progress: Progress) -> Bool {
  fits(script, progress) and every id, passage in script.passages {
    (progress.heard_in[id] is not none) == is_open(script, progress, passage)
  }
}

pub fn play(script: Script) -> Progress {
  claim is_earned(script, result)
  claim is_prompt(script, result)
  claim is_finished(script, result)

  // The player starts with the opening scene, and with nothing else.
  claim every id in 0..script.passages.size { (result.heard_in[id] == 0) == (id == opening_scene) }

  // If the script has any meeting, nobody answers before one of their own was heard.
  claim if any passage in script.passages { passage.origin is :meeting(_) } {
    every id, passage in script.passages {
      if passage.origin is :reply(asked) and result.heard_in[id] is some(round) {
        any other_id, other in script.passages {
          other.origin is :meeting(met)
            and met.character == asked.character
            and result.heard_in[other_id] is some(earlier)
            and earlier < round
        }
      }
    }
  }

  play_without(script, Set())
}

// Plays as someone who hears all that they can, apart from the `skipped` passages.
pub fn play_without(script: Script, skipped: Set<PassageId>) -> Progress {
  claim is_earned(script, result) and is_prompt(script, result)
  claim every id, passage in script.passages {
    result.has_heard(id) == (not skipped.has(id) and is_open(script, result, passage))
  }

  var progress = Progress {
    lessons: List.filled(script.topics.size, none),
    meetings: List.filled(script.characters.size, none),
    heard_in: List.filled(script.passages.size, none),
  }

  // After round 0, the only passages worth trying are the meetings that need nothing, and those
  // that need a newly learned topic or a newly met character.
  var candidates: List<PassageId> = [opening_scene], round = 0
  while not candidates.is_empty() {
    // The earlier rounds missed nothing, and all that is now due is among the candidates.
    invariant starts_round(script, skipped, progress, candidates, round)

    candidates = play_round(script, skipped, edit progress, candidates, round)
    round += 1
  }

  progress
}

// Returns the next round's candidates in the script's order, so that the first passage wins a tie.
fn play_round(
  script: Script,
  skipped: Set<PassageId>,
  edit progress: Progress,
  candidates: [PassageId],
  round: Int,
) -> List<PassageId> {
  proved require starts_round(script, skipped, progress, candidates, round)
  claim starts_round(script, skipped, progress, result, round + 1)

  var next = Set<PassageId>()
  for at, id in candidates {
    invariant is_in_round(script, skipped, progress, next, round)
    invariant covers_round(script, skipped, progress, candidates, round)
    invariant every done in candidates[..at] { not is_due(script, skipped, progress, done, round) }

    hear_if_due(script, skipped, edit progress, Hearing { passage: id, round }, edit next)
  }

  if round == 0 { next.extend(script.free_meetings) }

  // Without this, the proof takes a long search.
  prove every id in 0..script.passages.size {
    if is_due(script, skipped, progress, id, round + 1) { next.has(id) }
  } by {
    newly_due_is_queued(script, skipped, progress, next, id, round)
  }

  next.keys().sorted()
}

fn Progress.can_hear(self, script: Script, passage: Passage, round: Int) -> Bool {
  if round == 0 { return passage.origin is :opening_scene }
  if not passage.needs.all(need => @lessons[need] is some(lesson) and lesson.round < round) {
    return false
  }

  character = script.must_meet(passage) else return true
  @meetings[character] is some(meeting) and meeting.round < round
}

fn hear_if_due(
  script: Script,
  skipped: Set<PassageId>,
  edit progress: Progress,
  hearing: Hearing,
  edit next: Set<PassageId>,
) {
  proved require is_in_round(script, skipped, progress, next, hearing.round)
  proved require hearing.passage < script.passages.size
  claim is_in_round(script, skipped, progress, next, hearing.round)
  claim every id in 0..script.passages.size {
    if is_due(script, skipped, progress, id, hearing.round) {
      id != hearing.passage and is_due(script, skipped, old progress, id, hearing.round)
    }
  }

  passage = script.passages[hearing.passage]
  if progress.has_heard(hearing.passage) or not progress.can_hear(script, passage, hearing.round) {
    return
  }

  if skipped.has(hearing.passage) { return }

  progress.heard_in[hearing.passage] = hearing.round
  if passage.origin is :meeting(speaker) and not progress.has_met(speaker.character) {
    progress.meetings[speaker.character] = hearing
    next.extend(script.characters[speaker.character].replies)
  }

  for at, highlight in passage.highlights {
    invariant only_adds(old progress.lessons, progress.lessons, hearing)
    invariant every topic, learned in progress.lessons {
      learned == (old progress.lessons)[topic] or passage.teaches(topic)
    }

    invariant every done in passage.highlights[..at] { progress.knows(done.topic) }
    invariant has_queued(script, progress, next, hearing.round)

    if progress.knows(highlight.topic) { continue }
    progress.lessons[highlight.topic] = hearing
    next.extend(script.topics[highlight.topic].needed_by)
  }
}
