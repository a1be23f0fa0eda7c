// Keeps the dock in one JSON file. Every change goes through `change`, so runs take turns, and a
// change is saved whole or not at all.
import io
import json { Json }
import ./dock { Dock }
import ./refusal { Refusal }

data Saved { dock: Dock }

Saved is Json { is_saved = true }

pub data Damaged { reason: Text }

pub fn create(path: Path, dock: Dock) {
  io.update(path, contents => {
    if contents is not none { fail Refusal("{path} already exists") }
    encode(Saved { dock })
  })
}

pub fn load(path: Path) -> Dock {
  contents = io.read(path) catch io.Error { reason: :missing, .. } { fail no_dock(path) }
  decode(path, contents).dock
}

// Applies an entry to the saved dock, and returns the entry's reply. If it fails, nothing is saved.
pub fn change(path: Path, entry: pure fn(edit Dock) -> Text fails Refusal) -> Text {
  var reply = ""
  io.update(path, contents => {
    var saved = decode(path, contents else fail no_dock(path))
    reply = entry(edit saved.dock)
    encode(saved)
  })

  reply
}

fn no_dock(path: Path) -> Refusal {
  Refusal("there's no {path}: start one with `dock init`, or name yours with --file")
}

fn decode(path: Path, contents: [u8]) -> Saved {
  json.decode_saved<Saved>(contents) catch e {
    fail Damaged { reason: "{path} can't be read as a dock: {e}" }
  }
}

fn encode(saved: Saved) -> List<u8> { "{json.pretty(json.encode(saved))}\n".into_bytes() }
