// What the DJ has found out by watching the room.
import ../rules/guests { Guest }
import ../rules/night { Night }
import ../rules/records { Record }

pub type Notebook {
  tonight: Set<(Guest, Record)> = Set(),
  all_nights: Set<(Guest, Record)> = Set(),
}
  // Nothing that has been learned is forgotten.
  claim every method {
    every memory in old @all_nights { @all_nights.has(memory) }
  }

pub fn Notebook.new() -> Notebook { Notebook {} }

// Notes down whoever is responding to a record.
pub fn Notebook.watch(edit self, night: Night) {
  for guest in Guest.all {
    record = night.stance(guest).record() else continue
    if @saw_tonight(guest, record) { continue }
    @tonight.add((guest, record))
    @all_nights.add((guest, record))
  }
}

pub fn Notebook.saw_tonight(self, guest: Guest, record: Record) -> Bool {
  @tonight.has((guest, record))
}

pub fn Notebook.knows(self, guest: Guest, record: Record) -> Bool {
  @all_nights.has((guest, record))
}

pub fn Notebook.turn_page(edit self) { @tonight = Set() }
