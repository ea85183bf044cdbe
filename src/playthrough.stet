// A script that's been played to its end, with all that the trails and the report look up.
import ./actions { Actions }
import ./rounds { Progress }
import ./script { Highlight, Script, TopicId, opening_scene }
import ./sources { are_sources, first_sources }

pub type Playthrough {
  pub readonly script: read Script,
  pub readonly progress: Progress,
  pub readonly actions: Actions,
  pub readonly sources: Map<TopicId, Highlight>,  // In the order that the topics are learned.
}
  // It's the whole game, with nothing unearned and nothing left out.
  claim rounds.is_earned(@script, @progress)
  claim rounds.is_prompt(@script, @progress)
  claim rounds.is_finished(@script, @progress)
  claim @progress.heard_in[opening_scene] == 0

  claim @actions.are_of(@script)
  claim are_sources(@script, @progress, @sources)
  claim every topic in 0..@script.topics.size {
    @sources.has(topic) == (@progress.lessons.get(topic) is some(some(_)))
  }

pub fn Playthrough.new(script: Script) -> Playthrough {
  claim identical(result.script, script)

  progress = rounds.play(script)
  sources = first_sources(script, progress)
  Playthrough { script, progress, actions: Actions(script), sources }
}
