// The goes that the browser keeps. Each round has a key of its own, so that nothing which happens
// to one round's go can touch another's.
import ./dealer { Round }
import ./go { Go }
import ./saves

// A round with no go, or with one that can't be read, opens fresh.
pub fn load(round: Round) -> Go {
  text = saves.read(:go, "{round}") else return Go()
  Go.from_text(text) else Go()
}

pub fn save(round: Round, latest: Go) {
  claim before Storage.set(_, key, _) { key == "go/{round}" }

  // If an older go stayed behind, picking it up would forgive the tosses since.
  if not saves.write(:go, "{round}", latest.text()) { _ = saves.write(:go, "{round}", none) }
}

// A go that another tab has saved since is left alone.
pub fn forget(round: Round, ended: Go) {
  claim before Storage.set(_, key, _) { key == "go/{round}" }

  if load(round) == ended { _ = saves.write(:go, "{round}", none) }
}
