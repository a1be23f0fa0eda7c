// Keeps the dock in one JSON file. Every change goes through `update`, so runs take turns, and a
// change is saved whole or not at all.
import io
import json { Json }
import ./dock { Dock }
import ./refusal { Refusal }

data Saved { dock: Dock, latest: LatestEntry? = none }

// What `undo` needs.
data LatestEntry { before: Dock, reply: Text }

Saved is Json { is_saved = true }

pub data Damaged { reason: Text }

pub fn create(path: Path, dock: Dock) {
  io.update(path, contents => {
    if contents is not none { fail Refusal("{path} already exists") }
    encode(Saved { dock })
  })
}

pub fn load(path: Path) -> Dock {
  contents = io.read(path) catch io.Error { reason: :missing, .. } { fail no_dock(path) }
  decode(path, contents).dock
}

// Applies an entry to the saved dock, and returns the entry's reply. If it fails, nothing is saved.
// One that changes nothing is still the latest, or `undo` would reach the one before it.
pub fn change(path: Path, entry: pure fn(edit Dock) -> Text fails Refusal) -> Text {
  update(path, (edit saved) => {
    before = copy saved.dock
    reply = entry(edit saved.dock)
    saved.latest = LatestEntry { before, reply }
    reply
  })
}

// A plan isn't an entry, so a mistake that it brings to light can still be undone. That mustn't
// bring back the load lists that this plan replaced.
pub fn replan(path: Path, make_plan: pure fn(edit Dock) -> Text fails Refusal) -> Text {
  update(path, (edit saved) => {
    if edit saved.latest is some(latest) { latest.before.load_lists = Map() }
    make_plan(edit saved.dock)
  })
}

// Takes back the latest entry, and returns the reply that it gave.
pub fn undo(path: Path) -> Text {
  update(path, (edit saved) => {
    latest = saved.latest.take() else fail Refusal("there's nothing to undo")
    saved.dock = latest.before
    latest.reply
  })
}

fn update(path: Path, action: pure fn(edit Saved) -> Text fails Refusal) -> Text {
  var reply = ""
  io.update(path, contents => {
    var saved = decode(path, contents else fail no_dock(path))
    reply = action(edit saved)
    encode(saved)
  })

  reply
}

fn no_dock(path: Path) -> Refusal {
  Refusal("there's no {path}: start one with `dock init`, or name yours with --file")
}

fn decode(path: Path, contents: [u8]) -> Saved {
  json.decode_saved<Saved>(contents) catch e {
    fail Damaged { reason: "{path} can't be read as a dock: {e}" }
  }
}

fn encode(saved: Saved) -> List<u8> { "{json.pretty(json.encode(saved))}\n".into_bytes() }
