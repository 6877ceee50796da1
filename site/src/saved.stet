// The memories that are kept in the browser. Each has a key of its own, so that two tabs can't
// overwrite each other's finds. A key counts whatever it holds, so there's nothing to misread.
import page
import ./rules/guests { Guest }
import ./rules/records { Record }
import ./story/notebook { Memory }

pub const prefix = "our-song/"

// Players have these keys already, so renaming a guest or a record in its table would lose notes.
fn key_of(memory: Memory) -> Text { "{prefix}found/{memory.0.name}/{memory.1.name}" }

fn has(memory: Memory) -> Bool { Storage.get(:local, key_of(memory)) is not none }

pub fn memories() -> List<Memory> {
  var found = List<Memory>()
  for guest in Guest.all {
    for record in Record.all {
      if guest.remembers(record) and has((guest, record)) { found.push((guest, record)) }
    }
  }

  found
}

// If the browser won't take it, the game plays on with what's in the notebook.
pub fn keep(memory: Memory) {
  claim before Storage.set(_, _, value) { value is not none }

  if not has(memory) { _ = Storage.set(:local, key_of(memory), "yes") }
}

// Each erasure leaves a new mark here, which tells the other tabs that the player asked for it.
const erasure_key = "{prefix}erased"

pub fn last_erasure() -> Text? { Storage.get(:local, erasure_key) }

pub fn erase() {
  for key in Storage.keys(:local) {
    if key.starts_with(prefix) { _ = Storage.set(:local, key, none) }
  }

  _ = Storage.set(:local, erasure_key, page.uuid())
}
