// The conflicts that a verdict has caused, until the linguist has seen them.
import ../rules/study { Pair }
import ./current

var announced: List<Pair> = []

// Undo or another verdict may have settled them since.
pub live unseen = @announced.filter(pair => current.cognates.conflicts.has(pair))

pub fn announce(caused: List<Pair>) {
  if not caused.is_empty() { @announced = caused }
}

pub fn mark_seen() { @announced = [] }
