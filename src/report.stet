// Words the findings for the writers. Each function passes whole lines to `print`.
import unicode
import ./actions { Actions }
import ./hints { Step }
import ./mentions { Mention }
import ./parser { BrokenMark, Parsed }
import ./rounds { Progress }
import ./script { CharacterId, Highlight, Passage, Script, opening_scene, single_spaced, topic_key }
import ./sources { first_of_each_topic, first_sources }
import ./visible

fn is_control(char: Char) -> Bool { char.is_unsafe_to_print() and visible.is_invisible(char) }

// Returns a name or a wording without its control codes and direction marks. It keeps its escapes,
// so it can be pasted into the script.
fn as_written(text: Str) -> Text {
  if not text.chars.any(is_control) { return text }
  var kept = ""
  for char in text.chars {
    if not is_control(char) { kept.push_char(char) }
  }

  single_spaced(kept)
}

// Returns it as the player sees it, which is also without the backslashes of its escapes.
fn as_shown(text: Str) -> Text {
  written = as_written(text)
  if not written.has('\\') { return written }
  var shown = ""
  for (at, char) in unicode.char_indices(written) {
    if char == '\\' and visible.first_char(written[at + 1..]) is some('#' | '>' | '[' | ']') {
      continue
    }

    shown.push_char(char)
  }

  shown
}

pub fn print_report<E>(parsed: Parsed, progress: Progress, print: fn(Str) fails E) {
  // The report is about the whole game, with nothing unearned and nothing left out.
  proved require rounds.is_earned(parsed.script, progress)
  proved require rounds.is_prompt(parsed.script, progress)
  proved require rounds.is_finished(parsed.script, progress)
  proved require progress.heard_in[opening_scene] == 0

  actions = Actions(parsed.script)
  print_trails(parsed.script, progress, actions, print)
  print("")
  if parsed.script.has_meetings {
    print_meeting_trails(parsed.script, progress, actions, print)
    print("")
  }

  print_unreachable(parsed.script, progress, print)
  print("")
  print_broken_marks(parsed.broken_marks, print)
  print("")
  forgotten = mentions.find_forgotten(parsed.script, parsed.plain_texts, progress, actions)
  print_mentions(parsed.script, progress, forgotten, print)
}

// Lists the topics in the order that they're learned.
pub fn print_trails<E>(
  script: Script,
  progress: Progress,
  actions: Actions,
  print: fn(Str) fails E,
) {
  proved require rounds.is_earned(script, progress), progress.heard_in[opening_scene] == 0
  proved require rounds.is_prompt(script, progress), actions.are_of(script)

  instructions = describe_actions(script)
  sources = first_sources(script, progress)
  print("HINT TRAILS ({sources.size})")
  for topic, _ in sources {
    first = progress.lessons[topic] else panic("a topic with a source is known")
    print("  {as_shown(script.topics[topic].name)} (round {first.round})")
    steps = hints.steps_to(script, progress, actions, sources, :learn(topic))
    print_steps(script, instructions, steps, print)
  }
}

pub fn print_meeting_trails<E>(
  script: Script,
  progress: Progress,
  actions: Actions,
  print: fn(Str) fails E,
) {
  proved require rounds.is_earned(script, progress), progress.heard_in[opening_scene] == 0
  proved require rounds.is_prompt(script, progress), actions.are_of(script)

  instructions = describe_actions(script)
  sources = first_sources(script, progress)
  met = progress.in_meeting_order()
  print("MEETING TRAILS ({met.size})")
  for (character, first) in met {
    speaker = script.passages[first.passage].origin.speaker() else panic("it is a meeting")
    print("  {as_shown(speaker.name)} (round {first.round})")
    steps = hints.steps_to(script, progress, actions, sources, :meet(character))
    print_steps(script, instructions, steps, print)
  }
}

fn print_steps<E>(script: Script, instructions: [Text], steps: [Step], print: fn(Str) fails E) {
  for index, step in steps {
    learned = step.learned.map(highlight => describe_highlight(script, highlight))
    gain = if learned.is_empty() { "" } else { ": learn {learned.join(", ")}" }
    print("    {index + 1}. {instructions[step.passage]}{gain}")
  }
}

// A passage may be on thousands of trails, so each is worded just once.
fn describe_actions(script: Script) -> List<Text> {
  script.passages.map(passage => describe_action(script, passage))
}

fn describe_action(script: Script, passage: Passage) -> Text {
  topics = passage.needs.map(need => as_shown(script.topics[need].name)).join(" + ")
  match passage.origin {
    :opening_scene => "Watch the opening scene"
    :reply(speaker) => "Ask {as_shown(speaker.name)} about {topics}"
    :meeting(speaker) if passage.needs.is_empty() => "Meet {as_shown(speaker.name)}"
    :meeting(speaker) => "Meet {as_shown(speaker.name)}, knowing {topics}"
  }
}

fn hides(wording: Str, name: Str) -> Bool {
  wording != name and topic_key(wording) != topic_key(name)
}

fn describe_highlight(script: Script, highlight: Highlight) -> Text {
  name = script.topics[highlight.topic].name
  if hides(highlight.wording, name) {
    "{as_shown(name)} (\"{as_shown(highlight.wording)}\", line {highlight.line})"
  } else {
    "{as_shown(name)} (line {highlight.line})"
  }
}

pub fn print_unreachable<E>(script: Script, progress: Progress, print: fn(Str) fails E) {
  first_highlights = first_of_each_topic(script.passages.flat_map(passage => passage.highlights))
  first_meetings = first_meeting_lines(script)
  print("UNREACHABLE REPLIES ({progress.unheard_count()})")
  for id, passage in script.passages {
    if progress.has_heard(id) { continue }
    speaker = passage.origin.speaker() else panic("the opening scene needs no topic")
    print("  line {speaker.line}: {describe_action(script, passage)}")
    if script.must_meet(passage) is some(character) and not progress.has_met(character) {
      reason = if first_meetings.get(character) is some(line) {
        "has only unreachable meetings, first on line {line}"
      } else {
        "has no meeting"
      }

      print("    {as_shown(speaker.name)} {reason}")
    }

    for need in passage.needs {
      if progress.knows(need) { continue }
      reason = if first_highlights.get(need) is some(first) {
        "is only highlighted in unreachable replies, first on line {first.line}"
      } else {
        "is never highlighted"
      }

      print("    {as_shown(script.topics[need].name)} {reason}")
    }
  }
}

fn first_meeting_lines(script: Script) -> Map<CharacterId, Int> {
  var lines = Map<CharacterId, Int>()
  for passage in script.passages {
    if passage.origin is :meeting(speaker) and not lines.has(speaker.character) {
      lines[speaker.character] = speaker.line
    }
  }

  lines
}

pub fn print_broken_marks<E>(marks: [BrokenMark], print: fn(Str) fails E) {
  print("BROKEN HIGHLIGHTS ({marks.size})")
  for mark in marks {
    print("  line {mark.line}, column {mark.column}: {mark.fault.message}")
  }
}

pub fn print_mentions<E>(
  script: Script,
  progress: Progress,
  forgotten: [Mention],
  print: fn(Str) fails E,
) {
  print("PROBABLY FORGOTTEN HIGHLIGHTS ({forgotten.size})")
  for mention in forgotten {
    name = script.topics[mention.topic].name
    mark = if hides(mention.wording, name) {
      "[{as_written(mention.wording)}|{as_written(name)}]"
    } else {
      "[{as_written(mention.wording)}]"
    }

    risk = if progress.knows(mention.topic) { "may not know it yet" } else { "never learns it" }
    print("  line {mention.line}: write {mark}? The player {risk}")
  }
}
