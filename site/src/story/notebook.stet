// What the DJ has found out by watching the room.
import ../rules/guests { Guest }
import ../rules/night { Night }
import ../rules/records { Record }
import ../rules/terms { responds_to }

// That a record has a place in a guest's history.
pub type Memory = (Guest, Record)

pub type Notebook { tonight: Set<Memory> = Set(), all_nights: Set<Memory> = Set() }
  // Nothing that has been learned is forgotten by accident.
  claim every method except [forget] {
    every memory in old @all_nights { @all_nights.has(memory) }
  }

pub fn Notebook.new(known: [Memory] = []) -> Notebook { Notebook { all_nights: Set.of(known) } }

// Notes down whoever is responding to a record, and returns those memories.
pub fn Notebook.watch(edit self, night: Night) -> List<Memory> {
  claim every guest: Guest {
    every record: Record {
      result.has((guest, record)) == responds_to(record, night.stances[Int(guest)])
    }
  }

  claim every memory in result { @all_nights.has(memory) }

  seen = Guest.all.filter_map(guest => (guest, try night.stance(guest).record()))
  for memory in seen { @tonight.add(memory) }
  @learn(seen)
  seen
}

pub fn Notebook.learn(edit self, memories: [Memory]) {
  claim every memory in memories { @all_nights.has(memory) }

  for memory in memories { @all_nights.add(memory) }
}

pub fn Notebook.saw_tonight(self, guest: Guest, record: Record) -> Bool {
  @tonight.has((guest, record))
}

pub fn Notebook.knows(self, guest: Guest, record: Record) -> Bool {
  @all_nights.has((guest, record))
}

pub fn Notebook.turn_page(edit self) { @tonight = Set() }

pub fn Notebook.is_blank(self) -> Bool { @all_nights.is_empty() }

pub fn Notebook.forget(edit self) { @all_nights = Set() }
