// The DJ's notes, kept in step with those that are saved and with other tabs.
import storage
import ./rules/night { Night }
import ./saved
import ./story/notebook { Notebook }

pub var notebook = Notebook(known: saved.memories())

// The latest erasure of the saved notes that this tab knows of.
var last_erasure = saved.last_erasure()

pub fn watch(night: Night) {
  for memory in @notebook.watch(night) { saved.keep(memory) }
}

pub fn turn_page() { @notebook.turn_page() }

pub fn forget_everything() {
  saved.erase()
  @last_erasure = saved.last_erasure()
  @notebook.forget()
}

live other_tabs = storage.watch(saved.prefix, on.outside_change: follow_other_tabs())

fn follow_other_tabs() {
  erasure = saved.last_erasure()
  if erasure is not none and erasure != @last_erasure {
    @last_erasure = erasure
    @notebook.forget()
  }

  @notebook.learn(saved.memories())
}
