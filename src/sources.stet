// A topic's source is the highlight that first teaches it.
import ./rounds { Progress }
import ./script { Highlight, Script, TopicId }

// Each highlight is of its topic, and in the passage where that topic is first learned.
pub spec fn are_sources(
  script: Script,
  progress: Progress,
  sources: Map<TopicId, Highlight>,
) -> Bool {
  every topic, highlight in sources {
    highlight.topic == topic and is_source(script, progress, highlight)
  }
}

pub spec fn is_source(script: Script, progress: Progress, highlight: Highlight) -> Bool {
  highlight.topic < progress.lessons.size
    and progress.lessons[highlight.topic] is some(lesson)
    and lesson.passage < script.passages.size
    and script.passages[lesson.passage].highlights.has(highlight)
}

// Returns the highlight that first teaches each known topic, by round and then by position.
pub fn first_sources(script: Script, progress: Progress) -> Map<TopicId, Highlight> {
  proved require rounds.is_earned(script, progress)
  claim are_sources(script, progress, result)
  claim every topic in 0..script.topics.size { result.has(topic) == progress.knows(topic) }

  var teaching = List<Highlight>()
  for id, passage in script.passages {
    invariant every each in teaching { is_source(script, progress, each) }
    invariant every topic, learned in progress.lessons {
      if learned is some(lesson) and lesson.passage < id {
        any each in teaching { each.topic == topic }
      }
    }

    teaching += passage.highlights.filter(each => progress.lessons[each.topic]?.passage == id)
  }

  first_of_each_topic(
    teaching.sorted_by(each => progress.lessons[each.topic]?.round else panic("it is known"))
  )
}

pub fn first_of_each_topic(highlights: [Highlight]) -> Map<TopicId, Highlight> {
  claim every topic, highlight in result { highlight.topic == topic and highlights.has(highlight) }
  claim every highlight in highlights { result.has(highlight.topic) }

  var first = Map<TopicId, Highlight>()
  for highlight in highlights {
    if not first.has(highlight.topic) { first[highlight.topic] = highlight }
  }

  first
}
