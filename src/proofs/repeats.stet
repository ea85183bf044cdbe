// Why a trail still works once the steps that are heard together have become one.
part of repeats

proof fn next_step_keeps_order(played: Playthrough, trail: [Hearing], next: Int, kept: [Hearing]) {
  require trails.is_in_order(played.script, played.progress, trail), 0 <= next < trail.size
  require works_when_merged(played, kept)
  require every step in trail[..next] {
    any each in kept {
      played.actions.of_passage[each.passage] == played.actions.of_passage[step.passage]
    }
  }

  claim works_when_merged(played, kept + [trail[next]])
}
