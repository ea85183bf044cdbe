// Merges a trail's steps that are heard together, so that the player does nothing twice.
part proofs/repeats

import ./actions { ActionId, Actions }
import ./playthrough { Playthrough }
import ./rounds { Hearing }
import ./script { TopicId }
import ./trails

// The topic is first learned from this step's passage, or from one that's heard with it.
pub spec fn is_learned_at(played: Playthrough, topic: TopicId, step: Hearing) -> Bool {
  played.progress.lessons.get(topic) is some(some(lesson))
    and played.actions.of_passage.get(lesson.passage) == played.actions.of_passage.get(step.passage)
}

// `trails.is_in_order` asks for the very passages where topics are first learned and characters
// first met. Here a step stands for all that's heard with it, and any meeting will do.
pub spec fn works_when_merged(played: Playthrough, trail: [Hearing]) -> Bool {
  script = played.script
  (every step in trail { step.passage < script.passages.size }) and every at, step in trail {
    (every need in script.passages[step.passage].needs {
      any earlier in 0..at { is_learned_at(played, need, trail[earlier]) }
    })
      and if script.must_meet(script.passages[step.passage]) is some(character) {
        any earlier in 0..at { script.passages[trail[earlier].passage].meets(character) }
      }
  }
}

// No earlier step is heard together with this one.
pub spec fn is_new_action(actions: Actions, trail: [Hearing], at: Int) -> Bool {
  0 <= at < trail.size and every earlier in 0..at {
    actions.of_passage.get(trail[earlier].passage) != actions.of_passage.get(trail[at].passage)
  }
}

// Of the steps that are heard together, keeps the first.
pub fn without_repeats(played: Playthrough, trail: [Hearing]) -> List<Hearing> {
  proved require trails.is_in_order(played.script, played.progress, trail)
  claim works_when_merged(played, result)
  claim every at in 0..result.size { is_new_action(played.actions, result, at) }
  claim result.first() == trail.first()
  claim if is_new_action(played.actions, trail, trail.size - 1) { result.last() == trail.last() }
  claim never panics

  var kept = List<Hearing>(), taken = Set<ActionId>()
  taken.reserve(trail.size)
  for done, step in trail {
    // Each step so far is stood for by one that's kept, so those can be taken in order.
    invariant works_when_merged(played, kept)
    invariant every each in kept { taken.has(played.actions.of_passage[each.passage]) }
    invariant every each in trail[..done] { taken.has(played.actions.of_passage[each.passage]) }
    invariant every action in taken {
      any each in kept { played.actions.of_passage[each.passage] == action }
    }

    invariant every each in kept { trail[..done].has(each) }
    invariant if is_new_action(played.actions, trail, done - 1) { kept.last() == trail[done - 1] }

    proof next_step_keeps_order(played, trail, done, kept)
    if taken.add(played.actions.of_passage[step.passage]) { kept.push(step) }
  }

  kept
}
