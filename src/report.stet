// Words the findings for the writers. Each function passes whole lines to `print`.
import ./mentions { Mention }
import ./parser { BrokenMark }
import ./rounds { Lesson, Progress }
import ./script { Highlight, Passage, Script, TopicId, topic_key }
import ./trails

// Lists the topics in the order that they're learned.
pub fn print_trails<E>(script: Script, progress: Progress, print: fn(Str) fails E) {
  proved require rounds.is_earned(script, progress)

  sources = first_sources(script, progress)
  print("HINT TRAILS ({sources.size})")
  for topic, _ in sources {
    trail = trails.trail_to(script, progress, topic) else panic("a topic with a source is known")
    print("  {script.topics[topic].name} (round {trail[trail.size - 1].round})")

    // A step names only the topics that this trail has a use for.
    useful = Set.of(trail.flat_map(step => script.passages[step.passage].needs) + [topic])
    useful_by_step =
      useful.keys().group_by(id => progress.lessons[id] else panic("a trail's topics are known"))
    for index, step in trail {
      learned = useful_by_step.get(step) else panic("each step teaches something useful")
      topics = learned.map(
        id => describe_highlight(script, sources.get(id) else panic("a known topic has a source"))
      )
      print(
        "    {index + 1}. {describe_action(script, script.passages[step.passage])}: learn {topics.join(", ")}"
      )
    }
  }
}

// Returns the highlight that first teaches each known topic, by round and then by position.
fn first_sources(script: Script, progress: Progress) -> Map<TopicId, Highlight> {
  var teaching = List<(Int, Highlight)>()
  for id, passage in script.passages {
    for highlight in passage.highlights {
      if progress.lessons[highlight.topic] is some(lesson) and lesson.passage == id {
        teaching.push((lesson.round, highlight))
      }
    }
  }

  first_of_each_topic(teaching.sorted_by(entry => entry.0).map(entry => entry.1))
}

fn first_of_each_topic(highlights: [Highlight]) -> Map<TopicId, Highlight> {
  var first = Map<TopicId, Highlight>()
  for highlight in highlights {
    if not first.has(highlight.topic) { first[highlight.topic] = highlight }
  }

  first
}

fn describe_action(script: Script, passage: Passage) -> Text {
  match passage.origin {
    :opening_scene => "Watch the opening scene"
    :reply(character, _) =>
      "Ask {character} about {passage.needs.map(need => script.topics[need].name).join(" + ")}"
  }
}

fn hides(wording: Str, name: Str) -> Bool {
  wording != name and topic_key(wording) != topic_key(name)
}

fn describe_highlight(script: Script, highlight: Highlight) -> Text {
  name = script.topics[highlight.topic].name
  if hides(highlight.wording, name) {
    "{name} (\"{highlight.wording}\", line {highlight.line})"
  } else {
    "{name} (line {highlight.line})"
  }
}

pub fn print_unreachable<E>(script: Script, progress: Progress, print: fn(Str) fails E) {
  first_highlights = first_of_each_topic(script.passages.flat_map(passage => passage.highlights))
  print("UNREACHABLE REPLIES ({progress.unheard_count()})")
  for id, passage in script.passages {
    if progress.has_heard(id) { continue }
    :reply(_, line) = passage.origin else panic("the opening scene needs no topic")
    print("  line {line}: {describe_action(script, passage)}")
    for need in passage.needs {
      if progress.knows(need) { continue }
      reason = if first_highlights.get(need) is some(first) {
        "is only highlighted in unreachable replies, first on line {first.line}"
      } else {
        "is never highlighted"
      }

      print("    {script.topics[need].name} {reason}")
    }
  }
}

pub fn print_broken_marks<E>(marks: [BrokenMark], print: fn(Str) fails E) {
  print("BROKEN HIGHLIGHTS ({marks.size})")
  for mark in marks {
    print("  line {mark.line}, column {mark.column}: {mark.fault.message}")
  }
}

pub fn print_mentions<E>(
  script: Script,
  progress: Progress,
  forgotten: [Mention],
  print: fn(Str) fails E,
) {
  print("PROBABLY FORGOTTEN HIGHLIGHTS ({forgotten.size})")
  for mention in forgotten {
    name = script.topics[mention.topic].name
    mark = if hides(mention.wording, name) {
      "[{mention.wording}|{name}]"
    } else {
      "[{mention.wording}]"
    }

    risk = if progress.knows(mention.topic) { "may not know it yet" } else { "never learns it" }
    print("  line {mention.line}: write {mark}? The player {risk}")
  }
}
