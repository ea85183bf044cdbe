// Words the findings for the writers. Each function passes whole lines to `print`.
import ./hints { Step }
import ./mentions { Mention }
import ./parser { BrokenMark }
import ./questions { Questions }
import ./rounds { Progress }
import ./script { CharacterId, Highlight, Passage, Script, opening_scene, topic_key }

// Lists the topics in the order that they're learned.
pub fn print_trails<E>(script: Script, progress: Progress, print: fn(Str) fails E) {
  proved require rounds.is_earned(script, progress), progress.heard_in[opening_scene] == 0

  questions = Questions(script)
  sources = hints.first_sources(script, progress)
  print("HINT TRAILS ({sources.size})")
  for topic, _ in sources {
    first = progress.lessons[topic] else panic("a topic with a source is known")
    print("  {script.topics[topic].name} (round {first.round})")
    print_steps(script, hints.steps_to(script, progress, questions, sources, :learn(topic)), print)
  }
}

pub fn print_meeting_trails<E>(script: Script, progress: Progress, print: fn(Str) fails E) {
  proved require rounds.is_earned(script, progress), progress.heard_in[opening_scene] == 0

  questions = Questions(script)
  sources = hints.first_sources(script, progress)
  met = hints.in_meeting_order(progress)
  print("MEETING TRAILS ({met.size})")
  for (character, first) in met {
    speaker = script.passages[first.passage].origin.speaker() else panic("it is a meeting")
    print("  {speaker.name} (round {first.round})")
    print_steps(
      script,
      hints.steps_to(script, progress, questions, sources, :meet(character)),
      print,
    )
  }
}

fn print_steps<E>(script: Script, steps: [Step], print: fn(Str) fails E) {
  for index, step in steps {
    action = describe_action(script, script.passages[step.passage])
    learned = step.learned.map(highlight => describe_highlight(script, highlight))
    lesson = if learned.is_empty() { "" } else { ": learn {learned.join(", ")}" }
    print("    {index + 1}. {action}{lesson}")
  }
}

fn describe_action(script: Script, passage: Passage) -> Text {
  topics = passage.needs.map(need => script.topics[need].name).join(" + ")
  match passage.origin {
    :opening_scene => "Watch the opening scene"
    :reply(speaker) => "Ask {speaker.name} about {topics}"
    :meeting(speaker) if passage.needs.is_empty() => "Meet {speaker.name}"
    :meeting(speaker) => "Meet {speaker.name}, knowing {topics}"
  }
}

fn hides(wording: Str, name: Str) -> Bool {
  wording != name and topic_key(wording) != topic_key(name)
}

fn describe_highlight(script: Script, highlight: Highlight) -> Text {
  name = script.topics[highlight.topic].name
  if hides(highlight.wording, name) {
    "{name} (\"{highlight.wording}\", line {highlight.line})"
  } else {
    "{name} (line {highlight.line})"
  }
}

pub fn print_unreachable<E>(script: Script, progress: Progress, print: fn(Str) fails E) {
  first_highlights =
    hints.first_of_each_topic(script.passages.flat_map(passage => passage.highlights))
  first_meetings = first_meeting_lines(script)
  print("UNREACHABLE REPLIES ({progress.unheard_count()})")
  for id, passage in script.passages {
    if progress.has_heard(id) { continue }
    speaker = passage.origin.speaker() else panic("the opening scene needs no topic")
    print("  line {speaker.line}: {describe_action(script, passage)}")
    if script.must_meet(passage) is some(character) and not progress.has_met(character) {
      reason = if first_meetings.get(character) is some(line) {
        "has only unreachable meetings, first on line {line}"
      } else {
        "has no meeting"
      }

      print("    {speaker.name} {reason}")
    }

    for need in passage.needs {
      if progress.knows(need) { continue }
      reason = if first_highlights.get(need) is some(first) {
        "is only highlighted in unreachable replies, first on line {first.line}"
      } else {
        "is never highlighted"
      }

      print("    {script.topics[need].name} {reason}")
    }
  }
}

fn first_meeting_lines(script: Script) -> Map<CharacterId, Int> {
  var lines = Map<CharacterId, Int>()
  for passage in script.passages {
    if passage.origin is :meeting(speaker) and not lines.has(speaker.character) {
      lines[speaker.character] = speaker.line
    }
  }

  lines
}

pub fn print_broken_marks<E>(marks: [BrokenMark], print: fn(Str) fails E) {
  print("BROKEN HIGHLIGHTS ({marks.size})")
  for mark in marks {
    print("  line {mark.line}, column {mark.column}: {mark.fault.message}")
  }
}

pub fn print_mentions<E>(
  script: Script,
  progress: Progress,
  forgotten: [Mention],
  print: fn(Str) fails E,
) {
  print("PROBABLY FORGOTTEN HIGHLIGHTS ({forgotten.size})")
  for mention in forgotten {
    name = script.topics[mention.topic].name
    mark = if hides(mention.wording, name) {
      "[{mention.wording}|{name}]"
    } else {
      "[{mention.wording}]"
    }

    risk = if progress.knows(mention.topic) { "may not know it yet" } else { "never learns it" }
    print("  line {mention.line}: write {mark}? The player {risk}")
  }
}
