// Works out all that a printed trail says: which passages to hear, and what to pick up in each.
part proofs/hints

import ./actions { ActionId, are_heard_together }
import ./playthrough { Playthrough }
import ./repeats { is_learned_at, works_when_merged }
import ./rounds { Hearing }
import ./script { Highlight, PassageId, Script, TopicId, opening_scene }
import ./trails { Goal }
import ./visits

// A step stands for its passage and all that are heard with it. It names only the topics that its
// trail has a use for, which may be none.
pub data Step { passage: PassageId, learned: List<Highlight> }

pub spec fn Step.names(self, topic: TopicId) -> Bool {
  any highlight in @learned { highlight.topic == topic }
}

pub spec fn Step.reaches(self, script: Script, goal: Goal) -> Bool {
  match goal {
    :learn(topic) => @names(topic)
    :meet(character) =>
      @passage < script.passages.size and script.passages[@passage].meets(character)
  }
}

// The highlight is in this passage, or in one that's heard with it.
pub spec fn is_said_in(script: Script, id: PassageId, highlight: Highlight) -> Bool {
  id < script.passages.size and any passage in script.passages {
    are_heard_together(script.passages[id], passage) and passage.highlights.has(highlight)
  }
}

// A player who picks up only what the steps name can take each step, and ends up with the goal.
pub spec fn can_be_followed(script: Script, steps: [Step], goal: Goal) -> Bool {
  steps.last() is some(last) and last.reaches(script, goal) and every at, step in steps {
    step.passage < script.passages.size
      and (every highlight in step.learned { is_said_in(script, step.passage, highlight) })
      and (every need in script.passages[step.passage].needs {
        any earlier in 0..at { steps[earlier].names(need) }
      })
      and if script.must_meet(script.passages[step.passage]) is some(character) {
        any earlier in 0..at { script.passages[steps[earlier].passage].meets(character) }
      }
  }
}

pub fn steps_to(played: Playthrough, goal: Goal) -> List<Step> {
  proved require goal.is_in(played.script), goal.first_reached(played.progress) is not none
  claim can_be_followed(played.script, result, goal)
  claim result.first()?.passage == opening_scene

  // The player is never told to ask the same question, or have the same meeting, twice.
  claim every at, step in result {
    every earlier in 0..at {
      not are_heard_together(
        played.script.passages[result[earlier].passage],
        played.script.passages[step.passage],
      )
    }
  }

  claim never panics

  script = played.script
  by_round = trails.trail_to(script, played.progress, goal) else panic("the goal can be reached")
  grouped = visits.grouped(script, played.progress, by_round)
  proof last_is_heard_alone(played, grouped)
  trail = repeats.without_repeats(played, grouped)
  useful = useful_topics(script, trail, goal)
  learned = by_action(played, useful)
  steps = trail.map(step => Step {
    passage: step.passage,
    learned: learned.get(played.actions.of_passage[step.passage]) else [],
  })

  // Each useful topic is named by the step where it's first learned.
  prove every at, step in trail {
    every topic in useful {
      if is_learned_at(played, topic, step) { steps[at].names(topic) }
    }
  }

  proof named_steps_can_be_followed(played, trail, steps, goal)
  steps
}

// Returns the topics that the trail's steps need, in that order, and then the goal's.
fn useful_topics(script: Script, trail: [Hearing], goal: Goal) -> List<TopicId> {
  proved require every step in trail { step.passage < script.passages.size }
  claim if goal is :learn(topic) { result.has(topic) }
  claim every step in trail {
    every need in script.passages[step.passage].needs { result.has(need) }
  }

  claim every topic in result {
    goal == :learn(topic) or any step in trail { script.passages[step.passage].needs.has(topic) }
  }

  var useful = Set<TopicId>()
  for step in trail { useful.extend(script.passages[step.passage].needs) }
  if goal is :learn(topic) { useful.add(topic) }
  useful.keys()
}

// Lists these topics' sources under the actions that they're heard in.
fn by_action(played: Playthrough, topics: [TopicId]) -> Map<ActionId, List<Highlight>> {
  proved require every topic in topics { played.sources.has(topic) }
  claim are_said_in_actions(played, result)
  claim every topic in topics { has_source_of(played, result, topic) }

  var listed = Map<ActionId, List<Highlight>>()
  for done, topic in topics {
    invariant are_said_in_actions(played, listed)
    invariant every each in topics[..done] { has_source_of(played, listed, each) }

    lesson = played.progress.lessons[topic] else panic("a trail's topics are known")
    source = played.sources.get(topic) else panic("a known topic has a source")
    listed.get_or_insert(played.actions.of_passage[lesson.passage], []).push(source)
  }

  listed
}
