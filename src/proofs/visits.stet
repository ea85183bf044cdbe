// Why sorting a trail's steps by their visits keeps it working.
part of visits

spec fn must_precede(script: Script, progress: Progress, first: Hearing, later: Hearing) -> Bool {
  host(script, first) == host(script, later)
    or (later.passage < script.passages.size and any need in script.passages[later.passage].needs {
      need < progress.lessons.size and progress.lessons[need] == first
    })
}

// From this position on, each step's visit ends with a step of the same character. It ends no later
// than the visit of any step that has to come after it.
spec fn are_visits(
  script: Script,
  progress: Progress,
  trail: [Hearing],
  ends: [Int],
  from: Int,
) -> Bool {
  ends.size == trail.size and from >= 0 and every at in from..trail.size {
    at <= ends[at] < trail.size
      and host(script, trail[ends[at]]) == host(script, trail[at])
      and (host(script, trail[at]) is not none or ends[at] == at)
      and every later in at + 1..trail.size {
        if must_precede(script, progress, trail[at], trail[later]) { ends[at] <= ends[later] }
      }
  }
}

spec fn are_next_visits(
  script: Script,
  trail: [Hearing],
  ends: [Int],
  next_visits: Map<CharacterId, Int>,
  from: Int,
) -> Bool {
  ends.size == trail.size
    and from >= 0
    and (every character, visit in next_visits {
      from <= visit < trail.size and host(script, trail[visit]) == character
    })
    and every at in from..trail.size {
      if host(script, trail[at]) is some(character) {
        next_visits.get(character) is some(visit) and visit <= ends[at]
      }
    }
}

spec fn are_first_uses(
  script: Script,
  progress: Progress,
  trail: [Hearing],
  ends: [Int],
  first_uses: Map<PassageId, Int>,
  from: Int,
) -> Bool {
  ends.size == trail.size and from >= 0 and every at in from..trail.size {
    trail[at].passage < script.passages.size
      and every need in script.passages[trail[at].passage].needs {
        is_used_by(progress, first_uses, need, ends[at])
      }
  }
}

spec fn is_used_by(
  progress: Progress,
  first_uses: Map<PassageId, Int>,
  topic: Size,
  visit: Int,
) -> Bool {
  topic < progress.lessons.size
    and progress.lessons[topic] is some(lesson)
    and first_uses.get(lesson.passage) is some(use)
    and use <= visit
}

// From this position on, each step is in its character's last visit.
spec fn are_last_visits(script: Script, trail: [Hearing], ends: [Int], from: Int) -> Bool {
  ends.size == trail.size and from >= 0 and every at in from..trail.size {
    host(script, trail[at]) is none or ends[at] == last_with(script, trail, trail[at])
  }
}

// No step is needed before its character's last visit.
spec fn force_no_return(script: Script, trail: [Hearing], first_uses: Map<PassageId, Int>) -> Bool {
  every step in trail {
    if host(script, step) is not none and first_uses.get(step.passage) is some(use) {
      last_with(script, trail, step) <= use
    }
  }
}

spec fn never_falls(ends: [Int]) -> Bool {
  every later in 0..ends.size {
    every at in 0..later { ends[at] <= ends[later] }
  }
}

// The order has every position, by visit and then as they were.
spec fn is_sorted_by_visit(ends: [Int], order: [Int]) -> Bool {
  order.size == ends.size
    and (every at in order { 0 <= at < ends.size })
    and (every at in 0..ends.size { order.has(at) })
    and every later in 0..order.size {
      every earlier in 0..later {
        ends[order[earlier]] < ends[order[later]]
          or (ends[order[earlier]] == ends[order[later]] and order[earlier] < order[later])
      }
    }
}

proof fn first_and_last_stay(ends: [Int], order: [Int]) {
  require is_sorted_by_visit(ends, order), ends.first() == 0
  require every at, end in ends { at <= end < ends.size }
  claim order[0] == 0 and order[order.size - 1] == order.size - 1
}

proof fn reordering_keeps_order(
  script: Script,
  progress: Progress,
  trail: [Hearing],
  ends: [Int],
  order: [Int],
  steps: [Hearing],
) {
  require rounds.is_earned(script, progress), is_in_order(script, progress, trail)
  require are_visits(script, progress, trail, ends, 0), is_sorted_by_visit(ends, order)
  require steps.size == order.size, every at, step in steps { step == trail[order[at]] }
  claim is_in_order(script, progress, steps)

  prove every at, step in steps {
    every earlier in 0..order[at] {
      if must_precede(script, progress, trail[earlier], step) { steps[..at].has(trail[earlier]) }
    }
  } by {
    prove order.has(earlier)
  }

  prove every at, step in steps {
    every need in script.passages[step.passage].needs {
      any earlier in 0..at { progress.lessons[need] == steps[earlier] }
    }
  } by {
    prove any earlier in 0..order[at] { progress.lessons[need] == trail[earlier] }
  }
}
