// Finds the mentions of a topic that the writers probably forgot to highlight.
import unicode
import ./names { as_read, single_spaced }
import ./parser { PlainText }
import ./phrases { Phrases }
import ./playthrough { Playthrough }
import ./rounds { Progress }
import ./script { Passage, PassageId, Script, TopicId, opening_scene }

// A shorter wording, such as "él", "ella" or "that", is too common to suggest the topic it once
// hid.
const min_wording_length = 5

pub data Mention { topic: TopicId, passage: PassageId, line: Int, wording: Text }

// Returns the mentions that a player might read without knowing their topic, in the script's order.
pub fn find_forgotten(played: Playthrough, plain_texts: [PlainText]) -> List<Mention> {
  mentions = first_mentions(played.script, plain_texts)
  var forgotten = Set<Mention>()
  for topic, of_topic in mentions.group_by(mention => mention.topic) {
    if played.actions.teaches(opening_scene, topic) { continue }
    suspects = of_topic.filter(
      mention => not played.actions.teaches(mention.passage, topic)
        and not played.script.passages[mention.passage].needs.has(topic)
    )
    if suspects.is_empty() or not played.progress.knows(topic) {
      forgotten.extend(suspects)
      continue
    }

    avoiding = rounds.play_without(played.script, played.actions.teachers_of(topic))
    for mention in suspects {
      if not is_implied(played, played.script.passages[mention.passage], avoiding) {
        forgotten.add(mention)
      }
    }
  }

  mentions.filter(mention => forgotten.has(mention))
}

// If avoiding a topic costs the player another topic or a character that the passage needs, then
// whoever hears the passage knows the avoided one too.
fn is_implied(played: Playthrough, passage: Passage, avoiding: Progress) -> Bool {
  progress = played.progress
  if passage.needs.any(need => progress.knows(need) and not avoiding.knows(need)) { return true }
  character = played.script.must_meet(passage) else return false
  progress.has_met(character) and not avoiding.has_met(character)
}

// One highlight is enough for a passage, so only its first mention of each topic is kept.
fn first_mentions(script: Script, plain_texts: [PlainText]) -> List<Mention> {
  known_phrases = phrases_of(script)
  var mentions = List<Mention>(), seen = Set<(PassageId, TopicId)>()
  for plain in plain_texts {
    for found in known_phrases.find_all(plain.text) {
      if not seen.add((plain.passage, found.topic)) { continue }
      mentions.push(Mention {
        topic: found.topic,
        passage: plain.passage,
        line: plain.line,
        wording: single_spaced(found.wording),
      })
    }
  }

  mentions
}

fn phrases_of(script: Script) -> Phrases {
  var all = Phrases(script)
  for passage in script.passages {
    for highlight in passage.highlights {
      if unicode.grapheme_count(as_read(highlight.wording)) >= min_wording_length {
        all.add_wording(highlight.wording, highlight.topic)
      }
    }
  }

  all
}
