// Why a trail still works once the steps that are heard together have become one.
part of repeats

// Passages that are heard together have the same round, and no other step has the last one's.
pub proof fn last_is_heard_alone(
  script: Script,
  progress: Progress,
  actions: Actions,
  trail: [Hearing],
) {
  require rounds.is_earned(script, progress), rounds.is_prompt(script, progress)
  require actions.are_of(script), trails.ends_alone(progress, trail)
  claim is_new_action(actions, trail, trail.size - 1)

  last = trail[trail.size - 1]
  prove every step in trail[..trail.size - 1] { step.round < last.round }
}

proof fn next_step_keeps_order(
  script: Script,
  progress: Progress,
  actions: Actions,
  trail: [Hearing],
  next: Int,
  kept: [Hearing],
) {
  require rounds.is_earned(script, progress), actions.are_of(script)
  require trails.is_in_order(script, progress, trail), 0 <= next < trail.size
  require works_when_merged(script, progress, actions, kept)
  require every step in trail[..next] {
    any each in kept {
      actions.of_passage[each.passage] == actions.of_passage[step.passage]
    }
  }

  claim works_when_merged(script, progress, actions, kept + [trail[next]])
}
