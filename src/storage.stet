// Keeps the ledger in one JSON file.
import io
import json
import ./ledger { Ledger }

pub type Problem = not_started | already_started | damaged(Text)

pub fn create(path: Path, ledger: Ledger) {
  io.update(path, saved => {
    if saved is not none { fail Problem.already_started }
    encode(ledger)
  })
}

pub fn load(path: Path) -> Ledger {
  saved = io.read(path) catch io.Error { reason: :missing, .. } { fail Problem.not_started }
  decode(saved)
}

// Saves the whole change or, if it fails, none of it. Other commands wait their turn.
// Returns the records as they were saved, and what `apply` returned.
pub fn change<T: Owned, E>(path: Path, apply: pure fn(edit Ledger) -> T fails E) -> (Ledger, T) {
  // The rule in main.stet compares what's saved with what was decoded, so that has to come first.
  claim before encode(_) { last decode returned _ }

  var changed: (Ledger, T)? = none
  io.update(path, saved => {
    var ledger = decode(saved else fail Problem.not_started)
    answer = apply(edit ledger)
    changed = (ledger, answer)
    encode(ledger)
  })

  changed else panic("an update that succeeds has called its closure")
}

fn encode(ledger: Ledger) -> List<u8> { concat([json.pretty(json.encode(ledger)), "\n"]) }

fn decode(saved: [u8]) -> Ledger {
  json.decode_saved<Ledger>(saved) catch e { fail Problem.damaged("{e}") }
}
