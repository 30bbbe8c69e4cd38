// Each round's best score, as the browser keeps them for all its tabs.
import storage
import ./dealer { Round }
import ./prizes { Scores }
import ./saves

live saved = storage.slot(saves.scores_key, Scores {}, on.outside_change: saves.note_change())
pub live best = @saved.value

pub fn record(round: Round, tosses: Int) {
  @saved.change(it => it.record(round, tosses))
  saves.note_change()
}

pub fn read_again() { @saved.read_again() }
