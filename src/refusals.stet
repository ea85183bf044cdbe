// Finds the lines that get a script refused.
import ./faithful
import ./lines { Line, LineFault }
import ./script { Script }

// Lines count from 1.
pub data BadLine { line: Int, fault: LineFault }
pub data BadScript { lines: List<BadLine> }

// The line is bad in itself, has a `[` in a note, or is a heading that was read as dialogue.
pub spec fn is_refused(all: [Line], line: Line) -> Bool {
  match line {
    :bad(_) => true
    :dialogue(text) => lines.has_mark_in_note(text)
      or (lines.heading_in(text) is some(heading) and faithful.has_names_of(all, heading))
    :heading(_) | :comment => false
  }
}

// The script is what was read from these lines.
pub fn bad_lines(all: [Line], script: Script) -> List<BadLine> {
  proved require faithful.has_just_the_names(all, script)

  // Exactly the refused lines are named.
  claim every bad in result {
    1 <= bad.line <= all.size and is_refused(all, all[bad.line - 1])
  }

  claim every index, line in all {
    if is_refused(all, line) {
      any bad in result { bad.line == index + 1 }
    }
  }

  var found = List<BadLine>()
  for index, line in all {
    if fault_of(line, script) is some(fault) { found.push(BadLine { line: index + 1, fault }) }
  }

  found
}

fn fault_of(line: Line, script: Script) -> LineFault? {
  match line {
    :bad(fault) => fault
    :dialogue(text) if is_lost_heading(text, script) => :lost_heading
    :dialogue(text) if lines.has_mark_in_note(text) => :mark_in_note
    :dialogue(_) | :heading(_) | :comment => none
  }
}

// Dialogue may well have a colon, so only names that the script uses make it a heading.
fn is_lost_heading(text: Str, script: Script) -> Bool {
  heading = lines.heading_in(text) else return false
  script.find_character(heading.character) is not none
    and heading.names.all(name => script.find_topic(name) is not none)
}
