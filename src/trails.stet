// Finds the passages that a player has to hear, in order, to learn a topic or meet someone.
import ./rounds { Hearing, Progress }
import ./script { CharacterId, Passage, PassageId, Script, TopicId, opening_scene }

// Every trail begins here, even if it has no use for the opening scene's topics.
const start = Hearing { passage: opening_scene, round: 0 }

pub type Goal = learn(TopicId) | meet(CharacterId)

pub fn Goal.first_reached(self, progress: Progress) -> Hearing? {
  match self {
    :learn(topic) => progress.lessons[topic]
    :meet(character) => progress.meetings[character]
  }
}

pub spec fn Goal.is_in(self, script: Script) -> Bool {
  match self {
    :learn(topic) => topic < script.topics.size
    :meet(character) => character < script.characters.size
  }
}

// Whether the earlier steps teach all that each step needs, and meet the character that it asks.
pub spec fn works(script: Script, trail: [Hearing]) -> Bool {
  (every step in trail { step.passage < script.passages.size }) and every at, step in trail {
    (every need in script.passages[step.passage].needs {
      any earlier in 0..at { script.passages[trail[earlier].passage].teaches(need) }
    })
      and if script.must_meet(script.passages[step.passage]) is some(character) {
        any earlier in 0..at { script.passages[trail[earlier].passage].meets(character) }
      }
  }
}

// Each step comes after those where its topics are first learned and its character is first met.
pub spec fn is_in_order(script: Script, progress: Progress, trail: [Hearing]) -> Bool {
  rounds.fits(script, progress)
    and (every step in trail { step.passage < script.passages.size })
    and every at, step in trail {
      (every need in script.passages[step.passage].needs {
        any earlier in 0..at { progress.lessons[need] == trail[earlier] }
      })
        and if script.must_meet(script.passages[step.passage]) is some(character) {
          any earlier in 0..at { progress.meetings[character] == trail[earlier] }
        }
    }
}

// However someone plays, they never get to a passage that the rounds call unreachable.
pub proof fn no_play_goes_further(script: Script, progress: Progress, played: [Hearing]) {
  require rounds.is_prompt(script, progress), rounds.is_finished(script, progress)
  require works(script, played)
  claim every step in played { progress.has_heard(step.passage) }
  decreases played.size

  if played.size > 0 {
    no_play_goes_further(script, progress, played[..played.size - 1])
  }
}

// Some step of the trail needs a topic that's first learned in this one, or asks a character who's
// first met in it.
pub spec fn is_needed(script: Script, progress: Progress, step: Hearing, trail: [Hearing]) -> Bool {
  any later in trail {
    later.passage < script.passages.size
      and rests_on(script, progress, script.passages[later.passage], step)
  }
}

pub spec fn rests_on(script: Script, progress: Progress, passage: Passage, step: Hearing) -> Bool {
  (any need in passage.needs {
    need < progress.lessons.size and progress.lessons[need] == step
  })
    or (script.must_meet(passage) is some(character)
      and character < progress.meetings.size
      and progress.meetings[character] == step)
}

pub spec fn ends_alone(progress: Progress, trail: [Hearing]) -> Bool {
  trail.last() is some(last)
    and (every step in trail { was_heard(progress, step) })
    and trail.count(step => step.round >= last.round) == 1
}

// Returns none if the goal can never be reached.
pub fn trail_to(script: Script, progress: Progress, goal: Goal) -> List<Hearing>? {
  proved require rounds.is_earned(script, progress), progress.heard_in[opening_scene] == 0
  proved require goal.is_in(script)
  claim (result is not none) == match goal {
    :learn(topic) => progress.knows(topic)
    :meet(character) => progress.has_met(character)
  }

  claim if result is some(trail) {
    works(script, trail)
      and trail.first()?.passage == opening_scene
      and trail.last() is some(last)
      and match goal {
        :learn(topic) => script.passages[last.passage].teaches(topic)
        :meet(character) => script.passages[last.passage].meets(character)
      }
  }

  // Each topic and character comes from the step where it's first learned or met.
  claim if result is some(trail) {
    trail.last() == goal.first_reached(progress) and is_in_order(script, progress, trail)
  }

  // Only the last step is in the goal's round.
  claim if result is some(trail) { ends_alone(progress, trail) }

  // No step after the opening scene is a detour.
  claim if result is some(trail) {
    every step in trail {
      step == start
        or goal.first_reached(progress) == step
        or is_needed(script, progress, step, trail)
    }
  }

  var steps = leading_to(script, progress, try goal.first_reached(progress))
  spec leading = steps
  steps.push_unique(start)
  trail = steps.sorted_by(step => (step.round, step.passage))

  proof sorted_trail_works(script, progress, trail)
  proof needed_steps_stay_needed(script, progress, leading, trail)
  trail
}

// All that a step rests on comes from an earlier round, and so from an earlier step.
proof fn sorted_trail_works(script: Script, progress: Progress, trail: [Hearing]) {
  require rounds.is_earned(script, progress)
  require every step in trail {
    was_heard(progress, step) and is_supported(script, progress, step, trail)
  }

  require every at, step in trail {
    every earlier in 0..at { trail[earlier].round <= step.round }
  }

  claim every at, step in trail { is_supported(script, progress, step, trail[..at]) }
  claim works(script, trail)
}

// Without this, the proof that no step is a detour takes a long search.
proof fn needed_steps_stay_needed(
  script: Script,
  progress: Progress,
  steps: [Hearing],
  trail: [Hearing],
) {
  require every step in steps { trail.has(step) }
  claim every step in steps {
    if is_needed(script, progress, step, steps) { is_needed(script, progress, step, trail) }
  }
}

// Returns the goal and every step that it rests on, each once.
fn leading_to(script: Script, progress: Progress, goal: Hearing) -> List<Hearing> {
  proved require rounds.is_earned(script, progress), was_heard(progress, goal)
  claim result.has(goal) and result.count(step => step.round >= goal.round) == 1
  claim every step in result {
    was_heard(progress, step) and (step == goal or step.round < goal.round)
  }

  claim every step in result { is_supported(script, progress, step, result) }
  claim every step in result { step == goal or is_needed(script, progress, step, result) }

  var found: List<Hearing> = [goal], seen = Set<Hearing>(), done = 0
  while done < found.size {
    invariant every step in seen { found.has(step) }
    invariant found.count(step => step.round >= goal.round) == 1
    invariant every step in found { step == goal or is_needed(script, progress, step, found) }
    invariant every at in 0..done { is_supported(script, progress, found[at], found) }

    passage = script.passages[found[done].passage]
    for at, need in passage.needs {
      invariant every step in found {
        was_heard(progress, step) and (step == goal or step.round < goal.round)
      }

      invariant every step in found { step == goal or is_needed(script, progress, step, found) }
      invariant found.count(step => step.round >= goal.round) == 1
      invariant every met in passage.needs[..at] {
        progress.lessons[met] is some(step) and found.has(step)
      }

      lesson = progress.lessons[need] else panic("a heard passage's needs are known")
      if seen.add(lesson) { found.push(lesson) }
    }

    if script.must_meet(passage) is some(character) {
      meeting = progress.meetings[character] else panic("a heard reply's character was met")
      if seen.add(meeting) { found.push(meeting) }
    }

    done += 1
  }

  found
}

spec fn was_heard(progress: Progress, step: Hearing) -> Bool {
  step.passage < progress.heard_in.size and progress.heard_in[step.passage] == step.round
}

spec fn is_supported(script: Script, progress: Progress, step: Hearing, steps: [Hearing]) -> Bool {
  rounds.fits(script, progress)
    and step.passage < script.passages.size
    and (every need in script.passages[step.passage].needs {
      progress.lessons[need] is some(lesson) and steps.has(lesson)
    })
    and if script.must_meet(script.passages[step.passage]) is some(character) {
      progress.meetings[character] is some(meeting) and steps.has(meeting)
    }
}
