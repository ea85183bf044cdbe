// Why a player can follow a trail by the topics that its steps name.
part of hints

spec fn are_said_in_actions(
  script: Script,
  actions: Actions,
  listed: Map<ActionId, List<Highlight>>,
) -> Bool {
  actions.of_passage.size == script.passages.size and every action, highlights in listed {
    every each in highlights {
      any id, passage in script.passages {
        actions.of_passage[id] == action and passage.highlights.has(each)
      }
    }
  }
}

spec fn has_source_of(
  progress: Progress,
  actions: Actions,
  listed: Map<ActionId, List<Highlight>>,
  topic: TopicId,
) -> Bool {
  topic < progress.lessons.size
    and progress.lessons[topic] is some(lesson)
    and lesson.passage < actions.of_passage.size
    and listed.get(actions.of_passage[lesson.passage]) is some(highlights)
    and any each in highlights { each.topic == topic }
}

proof fn named_steps_can_be_followed(
  script: Script,
  progress: Progress,
  actions: Actions,
  trail: [Hearing],
  steps: [Step],
  goal: Goal,
) {
  require works_when_merged(script, progress, actions, trail)
  require steps.size == trail.size, steps.last() is some(last) and last.reaches(script, goal)
  require every at, step in steps {
    step.passage == trail[at].passage
      and every highlight in step.learned { is_said_in(script, step.passage, highlight) }
  }

  require every step in trail {
    every need in script.passages[step.passage].needs {
      every at, source in trail {
        if is_learned_at(progress, actions, need, source) { steps[at].names(need) }
      }
    }
  }

  claim can_be_followed(script, steps, goal)
}
