// Why a trail still works once the steps that are heard together have become one.
part of hints

// The topic is first learned from this step's passage, or from one that's heard with it.
spec fn is_learned_at(
  progress: Progress,
  questions: Questions,
  topic: TopicId,
  step: Hearing,
) -> Bool {
  progress.lessons.get(topic) is some(some(lesson))
    and questions.asked_in.get(lesson.passage) == questions.asked_in.get(step.passage)
}

// Each step comes after those where its topics are first learned, and after meeting its character.
spec fn is_in_order(
  script: Script,
  progress: Progress,
  questions: Questions,
  trail: [Hearing],
) -> Bool {
  (every step in trail { step.passage < script.passages.size }) and every at, step in trail {
    (every need in script.passages[step.passage].needs {
      any earlier in 0..at { is_learned_at(progress, questions, need, trail[earlier]) }
    })
      and if script.must_meet(script.passages[step.passage]) is some(character) {
        any earlier in 0..at { script.passages[trail[earlier].passage].meets(character) }
      }
  }
}

spec fn is_first_to_ask(questions: Questions, trail: [Hearing], at: Int) -> Bool {
  0 <= at < trail.size and every earlier in 0..at {
    questions.asked_in.get(trail[earlier].passage) != questions.asked_in.get(trail[at].passage)
  }
}

// Passages that are heard together have the same round, and no other step has the last one's.
proof fn last_is_heard_alone(
  script: Script,
  progress: Progress,
  questions: Questions,
  trail: [Hearing],
) {
  require rounds.is_earned(script, progress), rounds.is_prompt(script, progress)
  require questions.are_of(script), trails.ends_alone(progress, trail)
  claim is_first_to_ask(questions, trail, trail.size - 1)

  last = trail[trail.size - 1]
  prove every step in trail[..trail.size - 1] { step.round < last.round }
}

proof fn next_step_keeps_order(
  script: Script,
  progress: Progress,
  questions: Questions,
  trail: [Hearing],
  next: Int,
  kept: [Hearing],
) {
  require rounds.is_earned(script, progress), questions.are_of(script)
  require visits.is_in_order(script, progress, trail), 0 <= next < trail.size
  require is_in_order(script, progress, questions, kept)
  require every step in trail[..next] {
    any each in kept {
      questions.asked_in[each.passage] == questions.asked_in[step.passage]
    }
  }

  claim is_in_order(script, progress, questions, kept + [trail[next]])
}
