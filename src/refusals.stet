// Finds the lines that get a script refused.
import ./lines { Line, LineFault }
import ./script { Script }

// Lines count from 1.
pub data BadLine { line: Int, fault: LineFault }
pub data BadScript { lines: List<BadLine> }

// The script is what was read from these lines.
pub fn bad_lines(all: [Line], script: Script) -> List<BadLine> {
  claim result.is_empty() == every line in all { fault_of(line, script) is none }

  var found = List<BadLine>()
  for index, line in all {
    if fault_of(line, script) is some(fault) { found.push(BadLine { line: index + 1, fault }) }
  }

  found
}

pub fn fault_of(line: Line, script: Script) -> LineFault? {
  match line {
    :bad(fault) => fault
    :dialogue(text) if is_lost_heading(text, script) => :lost_heading
    :dialogue(text) if has_mark_in_note(text) => :mark_in_note
    :dialogue(_) | :heading(_) | :comment => none
  }
}

// Dialogue may well have a colon, so only names that the script uses make it a heading.
fn is_lost_heading(text: Str, script: Script) -> Bool {
  heading = lines.heading_in(text) else return false
  script.find_character(heading.character) is not none
    and heading.names.all(name => script.find_topic(name) is not none)
}

fn has_mark_in_note(text: Str) -> Bool {
  note = lines.note_in(text) else return false
  note.count("[") > note.count(`\[`)
}
