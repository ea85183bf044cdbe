// Plays a script in rounds. Round 0 is the opening scene, and in each later round the player hears
// every reply whose topics were all learned in earlier ones.
part proofs/rounds

import ./script { Passage, PassageId, Script, TopicId, opening_scene }

// Where and when a topic is first learned.
pub data Lesson { passage: PassageId, round: Int }

pub data Progress {
  lessons: List<Lesson?>,  // For each topic.
  heard_in: List<Int?>,    // The round of each passage.
}

pub fn Progress.knows(self, topic: TopicId) -> Bool { @lessons[topic] is not none }
pub fn Progress.has_heard(self, passage: PassageId) -> Bool { @heard_in[passage] is not none }

pub fn Progress.unheard_count(self) -> Int { @heard_in.count(round => round is none) }

pub spec fn fits(script: Script, progress: Progress) -> Bool {
  progress.lessons.size == script.topics.size and progress.heard_in.size == script.passages.size
}

pub spec fn is_ready(lessons: [Lesson?], passage: Passage, round: Int) -> Bool {
  every need in passage.needs {
    need < lessons.size and lessons[need] is some(lesson) and lesson.round < round
  }
}

// Each known topic is highlighted in a passage that was heard, and all that a heard passage needs
// was learned in an earlier round. So replies can't unlock each other in a circle.
pub spec fn is_earned(script: Script, progress: Progress) -> Bool {
  fits(script, progress)
    and (every topic, learned in progress.lessons {
      if learned is some(lesson) {
        lesson.passage < script.passages.size
          and script.passages[lesson.passage].teaches(topic)
          and progress.heard_in[lesson.passage] == lesson.round
      }
    })
    and every id, heard in progress.heard_in {
      if heard is some(round) {
        round >= 0 and is_ready(progress.lessons, script.passages[id], round)
      }
    }
}

// No passage could have been heard a round sooner, and its highlights are known once it's heard.
pub spec fn is_prompt(script: Script, progress: Progress) -> Bool {
  fits(script, progress) and every id, heard in progress.heard_in {
    if heard is some(round) {
      (round == 0 or not is_ready(progress.lessons, script.passages[id], round - 1))
        and every highlight in script.passages[id].highlights {
          progress.lessons[highlight.topic] is some(lesson) and lesson.round <= round
        }
    }
  }
}

// The rounds didn't stop while there was anything left to ask.
pub spec fn is_finished(script: Script, progress: Progress) -> Bool {
  fits(script, progress) and every id, passage in script.passages {
    (progress.heard_in[id] is not none)
      == every need in passage.needs { progress.lessons[need] is not none }
  }
}

pub fn play(script: Script) -> Progress {
  claim is_earned(script, result)
  claim is_prompt(script, result)
  claim is_finished(script, result)

  // The player starts with the opening scene, and with nothing else.
  claim every id in 0..script.passages.size { (result.heard_in[id] == 0) == (id == opening_scene) }

  play_without(script, Set())
}

// Plays as someone who hears all that they can, apart from the `skipped` passages.
pub fn play_without(script: Script, skipped: Set<PassageId>) -> Progress {
  claim is_earned(script, result) and is_prompt(script, result)
  claim every id, passage in script.passages {
    result.has_heard(id)
      == (not skipped.has(id) and every need in passage.needs { result.knows(need) })
  }

  var progress = Progress {
    lessons: List.filled(script.topics.size, none),
    heard_in: List.filled(script.passages.size, none),
  }

  // After round 0, only the replies that need a newly learned topic are worth trying.
  var candidates = List<PassageId>.filled_by(script.passages.size, id => id), round = 0
  while not candidates.is_empty() {
    // The earlier rounds missed nothing, and all that is now due is among the candidates.
    invariant starts_round(script, skipped, progress, candidates, round)

    candidates = play_round(script, skipped, edit progress, candidates, round)
    round += 1
  }

  progress
}

// Returns the next round's candidates in the script's order, so that the first reply wins a tie.
fn play_round(
  script: Script,
  skipped: Set<PassageId>,
  edit progress: Progress,
  candidates: [PassageId],
  round: Int,
) -> List<PassageId> {
  proved require starts_round(script, skipped, progress, candidates, round)
  claim starts_round(script, skipped, progress, result, round + 1)

  var next = Set<PassageId>()
  for at, id in candidates {
    invariant is_in_round(script, skipped, progress, next, round)
    invariant covers_round(script, skipped, progress, candidates, round)
    invariant every done in candidates[..at] { not is_due(script, skipped, progress, done, round) }

    hear_if_due(script, skipped, edit progress, Lesson { passage: id, round }, edit next)
  }

  // Without this, the proof takes a long search.
  prove every id in 0..script.passages.size {
    if is_due(script, skipped, progress, id, round + 1) { next.has(id) }
  } by {
    newly_due_is_queued(script, skipped, progress, next, id, round)
  }

  next.keys().sorted()
}

fn Progress.can_ask(self, passage: Passage, round: Int) -> Bool {
  passage.needs.all(need => @lessons[need] is some(lesson) and lesson.round < round)
}

fn hear_if_due(
  script: Script,
  skipped: Set<PassageId>,
  edit progress: Progress,
  lesson: Lesson,
  edit next: Set<PassageId>,
) {
  proved require is_in_round(script, skipped, progress, next, lesson.round)
  proved require lesson.passage < script.passages.size
  claim is_in_round(script, skipped, progress, next, lesson.round)
  claim every id in 0..script.passages.size {
    if is_due(script, skipped, progress, id, lesson.round) {
      id != lesson.passage and is_due(script, skipped, old progress, id, lesson.round)
    }
  }

  passage = script.passages[lesson.passage]
  if progress.has_heard(lesson.passage) or not progress.can_ask(passage, lesson.round) { return }
  if skipped.has(lesson.passage) { return }

  progress.heard_in[lesson.passage] = lesson.round
  for at, highlight in passage.highlights {
    invariant only_adds(old progress.lessons, progress.lessons, lesson)
    invariant every topic, learned in progress.lessons {
      learned == (old progress.lessons)[topic] or passage.teaches(topic)
    }

    invariant every done in passage.highlights[..at] { progress.knows(done.topic) }
    invariant has_queued(script, progress.lessons, next, lesson.round)

    if progress.knows(highlight.topic) { continue }
    progress.lessons[highlight.topic] = lesson
    next.extend(script.topics[highlight.topic].needed_by)
  }
}
