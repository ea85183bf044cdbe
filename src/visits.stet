// Groups a trail's steps into visits, so that the player finishes with one character before they
// walk on to the next.
part proofs/visits

import ./rounds { Hearing, Progress }
import ./script { CharacterId, PassageId, Script, opening_scene }
import ./trails { is_in_order }

// Returns the character that a step meets or asks.
spec fn host(script: Script, step: Hearing) -> CharacterId? {
  passage = try script.passages.get(step.passage)
  match passage.origin {
    :opening_scene => none
    :reply(speaker) | :meeting(speaker) => speaker.character
  }
}

// The trail never comes back to a character that it has left.
spec fn is_together(script: Script, trail: [Hearing]) -> Bool {
  every last in 0..trail.size {
    every first in 0..last {
      if host(script, trail[first]) == host(script, trail[last]) {
        every between in first..last { host(script, trail[between]) == host(script, trail[last]) }
      }
    }
  }
}

// Returns the position of the last step with this one's character.
spec fn last_with(script: Script, trail: [Hearing], step: Hearing) -> Int {
  trail.find_last_where(each => host(script, each) == host(script, step)) else -1
}

// With the characters in the order of their last steps, no topic is needed before it's learned.
spec fn can_visit_once(script: Script, progress: Progress, trail: [Hearing]) -> Bool {
  rounds.fits(script, progress) and every step in trail {
    step.passage < script.passages.size and every need in script.passages[step.passage].needs {
      if progress.lessons[need] is some(lesson) and host(script, lesson) is not none {
        last_with(script, trail, lesson) <= last_with(script, trail, step)
      }
    }
  }
}

// Each character's steps come together, and the characters go in the order of their last steps.
spec fn visits_once(script: Script, trail: [Hearing], steps: [Hearing]) -> Bool {
  every at, step in steps {
    every earlier in 0..at {
      if host(script, steps[earlier]) is not none and host(script, step) is not none {
        last_with(script, trail, steps[earlier]) <= last_with(script, trail, step)
      }
    }
  }
}

// Each character gets one visit, unless the trail would then need a topic before it's learned.
pub fn grouped(script: Script, progress: Progress, trail: [Hearing]) -> List<Hearing> {
  proved require rounds.is_earned(script, progress), is_in_order(script, progress, trail)
  proved require trail.first()?.passage == opening_scene
  claim is_in_order(script, progress, result)
  claim is_permutation(result, trail)
  claim result.first() == trail.first() and result.last() == trail.last()
  claim if is_together(script, trail) { result == trail }
  claim if can_visit_once(script, progress, trail) { visits_once(script, trail, result) }
  claim never panics

  ends = visit_ends(script, progress, trail)
  order = by_visit(ends)
  steps = order.map(at => trail[at])
  proof first_and_last_stay(ends, order)
  proof reordering_keeps_order(script, progress, trail, ends, order, steps)
  steps
}

// Returns the steps' positions in their new order.
fn by_visit(ends: [Int]) -> List<Int> {
  claim is_sorted_by_visit(ends, result)
  claim is_permutation(result, range_list(0, ends.size))
  claim if never_falls(ends) { result == range_list(0, ends.size) }
  claim never panics

  var order = List.filled_by(ends.size, at => at)
  order.sort_by_int(at => ends[at])
  order
}

// Returns, for each step, the position of the last step in its visit. A step waits for the visit of
// its character's next step, unless an earlier visit needs what it teaches.
fn visit_ends(script: Script, progress: Progress, trail: [Hearing]) -> List<Int> {
  proved require is_in_order(script, progress, trail)
  claim are_visits(script, progress, trail, result, 0)
  claim if can_visit_once(script, progress, trail) { are_last_visits(script, trail, result, 0) }
  claim never panics

  var ends = List.filled_by(trail.size, at => at)
  var next_visits = Map<CharacterId, Int>()
  var first_uses = Map<PassageId, Int>()  // The earliest visit that needs one of its topics.
  next_visits.reserve(trail.size)
  first_uses.reserve(trail.size)
  for at, step in reverse trail {
    invariant are_visits(script, progress, trail, ends, at)
    invariant every left in 0..at { ends[left] == left }
    invariant are_next_visits(script, trail, ends, next_visits, at)
    invariant are_first_uses(script, progress, trail, ends, first_uses, at)
    invariant if can_visit_once(script, progress, trail) {
      are_last_visits(script, trail, ends, at)
        and every _, visit in next_visits { visit == last_with(script, trail, trail[visit]) }
    }

    invariant if can_visit_once(script, progress, trail) {
      force_no_return(script, trail, first_uses)
    }

    passage = script.passages[step.passage]
    speaker = passage.origin.speaker() else continue
    edit visit = next_visits.get_or_insert(speaker.character, at)
    if first_uses.get(step.passage) is some(use) and use < visit { visit = at }
    ends[at] = visit

    for done, need in passage.needs {
      invariant are_first_uses(script, progress, trail, ends, first_uses, at + 1)
      invariant if can_visit_once(script, progress, trail) {
        force_no_return(script, trail, first_uses)
      }

      invariant every each in passage.needs[..done] {
        is_used_by(progress, first_uses, each, visit)
      }

      lesson = progress.lessons[need] else panic("a trail's topics are known")
      edit use = first_uses.get_or_insert(lesson.passage, visit)
      use = min(use, visit)
    }
  }

  ends
}
