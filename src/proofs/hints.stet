// Why a player can follow a trail by the topics that its steps name.
part of hints

spec fn are_said_in_actions(played: Playthrough, listed: Map<ActionId, List<Highlight>>) -> Bool {
  every action, highlights in listed {
    every each in highlights {
      any id, passage in played.script.passages {
        played.actions.of_passage[id] == action and passage.highlights.has(each)
      }
    }
  }
}

spec fn has_source_of(
  played: Playthrough,
  listed: Map<ActionId, List<Highlight>>,
  topic: TopicId,
) -> Bool {
  topic < played.progress.lessons.size
    and played.progress.lessons[topic] is some(lesson)
    and lesson.passage < played.script.passages.size
    and listed.get(played.actions.of_passage[lesson.passage]) is some(highlights)
    and any each in highlights { each.topic == topic }
}

proof fn named_steps_can_be_followed(
  played: Playthrough,
  trail: [Hearing],
  steps: [Step],
  goal: Goal,
) {
  require works_when_merged(played, trail)
  require steps.size == trail.size, steps.last() is some(last) and last.reaches(played.script, goal)
  require every at, step in steps {
    step.passage == trail[at].passage
      and every highlight in step.learned { is_said_in(played.script, step.passage, highlight) }
  }

  require every step in trail {
    every need in played.script.passages[step.passage].needs {
      every at, source in trail {
        if is_learned_at(played, need, source) { steps[at].names(need) }
      }
    }
  }

  claim can_be_followed(played.script, steps, goal)
}

// Passages that are heard together have the same round, and no other step has the last one's.
proof fn last_is_heard_alone(played: Playthrough, trail: [Hearing]) {
  require trails.ends_alone(played.progress, trail)
  claim repeats.is_new_action(played.actions, trail, trail.size - 1)

  last = trail[trail.size - 1]
  prove every step in trail[..trail.size - 1] { step.round < last.round }
}
