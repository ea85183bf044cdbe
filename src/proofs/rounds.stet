// What holds between the steps of `play`.
part of rounds

// The passage can be heard in this round, and hasn't been.
spec fn is_due(
  script: Script,
  skipped: Set<PassageId>,
  progress: Progress,
  id: Int,
  round: Int,
) -> Bool {
  fits(script, progress)
    and 0 <= id < script.passages.size
    and progress.heard_in[id] is none
    and not skipped.has(id)
    and is_ready(script, progress, script.passages[id], round)
}

spec fn is_settled_before(
  script: Script,
  skipped: Set<PassageId>,
  progress: Progress,
  round: Int,
) -> Bool {
  round >= 0
    and is_earned(script, progress)
    and is_prompt(script, progress)
    and (every id, heard in progress.heard_in { heard is none or not skipped.has(id) })
    and every id in 0..script.passages.size {
      round == 0 or not is_due(script, skipped, progress, id, round - 1)
    }
}

spec fn all_came_before(hearings: [Hearing?], round: Int) -> Bool {
  every each in hearings {
    if each is some(hearing) { hearing.round < round }
  }
}

spec fn covers_round(
  script: Script,
  skipped: Set<PassageId>,
  progress: Progress,
  candidates: [PassageId],
  round: Int,
) -> Bool {
  every id in 0..script.passages.size {
    if is_due(script, skipped, progress, id, round) { candidates.has(id) }
  }
}

spec fn starts_round(
  script: Script,
  skipped: Set<PassageId>,
  progress: Progress,
  candidates: [PassageId],
  round: Int,
) -> Bool {
  is_settled_before(script, skipped, progress, round)
    and all_came_before(progress.lessons, round)
    and all_came_before(progress.meetings, round)
    and covers_round(script, skipped, progress, candidates, round)
    and every id in candidates { id < script.passages.size }
}

// `next` has every passage that needs a topic or a character from this round.
spec fn has_queued(script: Script, progress: Progress, next: Set<PassageId>, round: Int) -> Bool {
  fits(script, progress)
    and (every id in next { id < script.passages.size })
    and (every topic, learned in progress.lessons {
      if learned is some(lesson) and lesson.round == round {
        every id in script.topics[topic].needed_by { next.has(id) }
      }
    })
    and every character, met in progress.meetings {
      if met is some(meeting) and meeting.round == round {
        every id in script.characters[character].replies { next.has(id) }
      }
    }
}

spec fn is_in_round(
  script: Script,
  skipped: Set<PassageId>,
  progress: Progress,
  next: Set<PassageId>,
  round: Int,
) -> Bool {
  is_settled_before(script, skipped, progress, round)
    and all_came_before(progress.lessons, round + 1)
    and all_came_before(progress.meetings, round + 1)
    and has_queued(script, progress, next, round)
}

spec fn only_adds(before: [Hearing?], after: [Hearing?], lesson: Hearing) -> Bool {
  after.size == before.size and every topic in 0..before.size {
    after[topic] == before[topic] or (before[topic] is none and after[topic] == lesson)
  }
}

// A passage that only now becomes due needs a topic or a character from this round, or it's a
// meeting that needs neither.
proof fn newly_due_is_queued(
  script: Script,
  skipped: Set<PassageId>,
  progress: Progress,
  next: Set<PassageId>,
  id: Int,
  round: Int,
) {
  require round >= 0, is_earned(script, progress), has_queued(script, progress, next, round)
  require round > 0 or every free in script.free_meetings { next.has(free) }
  require is_due(script, skipped, progress, id, round + 1)
  require not is_due(script, skipped, progress, id, round)
  claim next.has(id)
}
