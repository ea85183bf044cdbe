// Why a trail still works once the steps that are heard together have become one.
part of hints

// The topic is first learned from this step's passage, or from one that's heard with it.
spec fn is_learned_at(progress: Progress, actions: Actions, topic: TopicId, step: Hearing) -> Bool {
  progress.lessons.get(topic) is some(some(lesson))
    and actions.of_passage.get(lesson.passage) == actions.of_passage.get(step.passage)
}

// `trails.is_in_order` asks for the very passages where topics are first learned and characters
// first met. Here a step stands for all that's heard with it, and any meeting will do.
spec fn works_when_merged(
  script: Script,
  progress: Progress,
  actions: Actions,
  trail: [Hearing],
) -> Bool {
  (every step in trail { step.passage < script.passages.size }) and every at, step in trail {
    (every need in script.passages[step.passage].needs {
      any earlier in 0..at { is_learned_at(progress, actions, need, trail[earlier]) }
    })
      and if script.must_meet(script.passages[step.passage]) is some(character) {
        any earlier in 0..at { script.passages[trail[earlier].passage].meets(character) }
      }
  }
}

spec fn is_new_action(actions: Actions, trail: [Hearing], at: Int) -> Bool {
  0 <= at < trail.size and every earlier in 0..at {
    actions.of_passage.get(trail[earlier].passage) != actions.of_passage.get(trail[at].passage)
  }
}

// Passages that are heard together have the same round, and no other step has the last one's.
proof fn last_is_heard_alone(
  script: Script,
  progress: Progress,
  actions: Actions,
  trail: [Hearing],
) {
  require rounds.is_earned(script, progress), rounds.is_prompt(script, progress)
  require actions.are_of(script), trails.ends_alone(progress, trail)
  claim is_new_action(actions, trail, trail.size - 1)

  last = trail[trail.size - 1]
  prove every step in trail[..trail.size - 1] { step.round < last.round }
}

proof fn next_step_keeps_order(
  script: Script,
  progress: Progress,
  actions: Actions,
  trail: [Hearing],
  next: Int,
  kept: [Hearing],
) {
  require rounds.is_earned(script, progress), actions.are_of(script)
  require trails.is_in_order(script, progress, trail), 0 <= next < trail.size
  require works_when_merged(script, progress, actions, kept)
  require every step in trail[..next] {
    any each in kept {
      actions.of_passage[each.passage] == actions.of_passage[step.passage]
    }
  }

  claim works_when_merged(script, progress, actions, kept + [trail[next]])
}
