// Words the findings for the writers. Each function passes whole lines to `print`.
import ./hints
import ./mentions { Mention }
import ./names { as_shown, as_written, key_of }
import ./parser { BrokenMark, Parsed }
import ./playthrough { Playthrough }
import ./script { CharacterId, Highlight, Passage, PassageId, Script }
import ./sources
import ./trails { Goal }

pub fn print_report<E>(parsed: Parsed, played: Playthrough, print: fn(Str) fails E) {
  proved require identical(played.script, parsed.script)

  print_trails(played, print)
  print("")
  print_unreachable(played, print)
  print("")
  print_broken_marks(parsed.broken_marks, print)
  print("")
  print_mentions(played, mentions.find_forgotten(played, parsed.plain_texts), print)
}

// Lists the topics in the order that they're learned, and then the characters as they're met.
fn print_trails<E>(played: Playthrough, print: fn(Str) fails E) {
  instructions = describe_actions(played.script)
  print("HINT TRAILS ({played.sources.size})")
  for topic, _ in played.sources { print_trail(played, instructions, :learn(topic), print) }
  if not played.script.has_meetings { return }

  met = played.progress.in_meeting_order()
  print("")
  print("MEETING TRAILS ({met.size})")
  for (character, _) in met { print_trail(played, instructions, :meet(character), print) }
}

fn print_trail<E>(played: Playthrough, instructions: [Text], goal: Goal, print: fn(Str) fails E) {
  proved require goal.is_in(played.script), goal.first_reached(played.progress) is not none

  first = goal.first_reached(played.progress) else panic("the goal can be reached")
  print("  {describe_goal(played.script, goal, first.passage)} (round {first.round})")
  for index, step in hints.steps_to(played, goal) {
    learned = step.learned.map(highlight => describe_highlight(played.script, highlight))
    gain = if learned.is_empty() { "" } else { ": learn {learned.join(", ")}" }
    print("    {index + 1}. {instructions[step.passage]}{gain}")
  }
}

// A character is spelled as in the heading of the passage where the goal is reached.
fn describe_goal(script: Script, goal: Goal, reached_in: PassageId) -> Text {
  match goal {
    :learn(topic) => as_shown(script.topics[topic].name)
    :meet(_) => {
      speaker = script.passages[reached_in].origin.speaker() else panic("it is a meeting")
      as_shown(speaker.name)
    }
  }
}

// A passage may be on thousands of trails, so each is worded just once.
fn describe_actions(script: Script) -> List<Text> {
  script.passages.map(passage => describe_action(script, passage))
}

fn describe_action(script: Script, passage: Passage) -> Text {
  topics = passage.needs.map(need => as_shown(script.topics[need].name)).join(" + ")
  match passage.origin {
    :opening_scene => "Watch the opening scene"
    :reply(speaker) => "Ask {as_shown(speaker.name)} about {topics}"
    :meeting(speaker) if passage.needs.is_empty() => "Meet {as_shown(speaker.name)}"
    :meeting(speaker) => "Meet {as_shown(speaker.name)}, knowing {topics}"
  }
}

fn hides(wording: Str, name: Str) -> Bool { wording != name and key_of(wording) != key_of(name) }

fn describe_highlight(script: Script, highlight: Highlight) -> Text {
  name = script.topics[highlight.topic].name
  if hides(highlight.wording, name) {
    "{as_shown(name)} (\"{as_shown(highlight.wording)}\", line {highlight.line})"
  } else {
    "{as_shown(name)} (line {highlight.line})"
  }
}

fn print_unreachable<E>(played: Playthrough, print: fn(Str) fails E) {
  script = played.script
  progress = played.progress
  first_highlights =
    sources.first_of_each_topic(script.passages.flat_map(passage => passage.highlights))
  first_meetings = first_meeting_lines(script)
  print("UNREACHABLE REPLIES ({progress.unheard_count()})")
  for id, passage in script.passages {
    if progress.has_heard(id) { continue }
    speaker = passage.origin.speaker() else panic("the opening scene needs no topic")
    print("  line {speaker.line}: {describe_action(script, passage)}")
    if script.must_meet(passage) is some(character) and not progress.has_met(character) {
      reason = if first_meetings.get(character) is some(line) {
        "has only unreachable meetings, first on line {line}"
      } else {
        "has no meeting"
      }

      print("    {as_shown(speaker.name)} {reason}")
    }

    for need in passage.needs {
      if progress.knows(need) { continue }
      reason = if first_highlights.get(need) is some(first) {
        "is only highlighted in unreachable replies, first on line {first.line}"
      } else {
        "is never highlighted"
      }

      print("    {as_shown(script.topics[need].name)} {reason}")
    }
  }
}

fn first_meeting_lines(script: Script) -> Map<CharacterId, Int> {
  var lines = Map<CharacterId, Int>()
  for passage in script.passages {
    if passage.origin is :meeting(speaker) and not lines.has(speaker.character) {
      lines[speaker.character] = speaker.line
    }
  }

  lines
}

fn print_broken_marks<E>(marks: [BrokenMark], print: fn(Str) fails E) {
  print("BROKEN HIGHLIGHTS ({marks.size})")
  for mark in marks {
    print("  line {mark.line}, column {mark.column}: {mark.fault.message}")
  }
}

fn print_mentions<E>(played: Playthrough, forgotten: [Mention], print: fn(Str) fails E) {
  print("PROBABLY FORGOTTEN HIGHLIGHTS ({forgotten.size})")
  for mention in forgotten {
    name = played.script.topics[mention.topic].name
    mark = if hides(mention.wording, name) {
      "[{as_written(mention.wording)}|{as_written(name)}]"
    } else {
      "[{as_written(mention.wording)}]"
    }

    risk = if played.progress.knows(mention.topic) {
      "may not know it yet"
    } else {
      "never learns it"
    }

    print("  line {mention.line}: write {mark}? The player {risk}")
  }
}
