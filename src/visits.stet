// Groups a trail's steps into visits, so that the player finishes with one character before they
// walk on to the next.
import ./rounds { Lesson, Progress }
import ./script { CharacterId, PassageId, Script }

// Each character gets one visit, unless the trail would then need a topic before it's learned.
pub fn grouped(script: Script, progress: Progress, trail: [Lesson]) -> List<Lesson> {
  ends = visit_ends(script, progress, trail)
  var order = List.filled_by(trail.size, at => at)
  order.sort_by_int(at => ends[at])
  order.map(at => trail[at])
}

// Returns, for each step, the position of the last step in its visit. A step waits for the visit of
// its character's next step, unless an earlier visit needs what it teaches.
fn visit_ends(script: Script, progress: Progress, trail: [Lesson]) -> List<Int> {
  var ends = List.filled_by(trail.size, at => at)
  var next_visits = Map<CharacterId, Int>()
  var first_uses = Map<PassageId, Int>()  // The earliest visit that needs one of its topics.
  next_visits.reserve(trail.size)
  first_uses.reserve(trail.size)
  for at, step in reverse trail {
    passage = script.passages[step.passage]
    speaker = passage.origin.speaker() else continue
    edit visit = next_visits.get_or_insert(speaker.character, at)
    if first_uses.get(step.passage) is some(use) and use < visit { visit = at }
    ends[at] = visit

    for need in passage.needs {
      source = progress.lessons[need] else panic("a trail's topics are known")
      edit use = first_uses.get_or_insert(source.passage, visit)
      use = min(use, visit)
    }
  }

  ends
}
