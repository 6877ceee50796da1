// The crate, oldest first. `bpm` is the speed at which a record was made to be played.
pub table Record | title: Str         | artist: Str        | year: Int | style: Str     | bpm: Int {
  lighthouse     | "Leave a Light On" | "The Harborettes"  | 1961      | "doo-wop"      | 88
  cherry         | "Cherry Cola"      | "Little Etta Vane" | 1966      | "soul"         | 122
  whistle        | "Whistle Me Home"  | "Finch & Marlowe"  | 1969      | "folk"         | 98
  ferry          | "Sunday Ferry"     | "The Kingfishers"  | 1974      | "reggae"       | 92
  mirrorball     | "Mirrorball Heart" | "Velvet Avenue"    | 1978      | "disco"        | 118
  telephone      | "Neon Telephone"   | "Modern Etiquette" | 1984      | "synth-pop"    | 114
  thunder        | "Thunder in July"  | "Iron Swan"        | 1988      | "power ballad" | 90
  sunrise        | "Sunrise Again"    | "Unit Nine"        | 1992      | "piano house"  | 124
  umbrella       | "Umbrella Weather" | "The Bus Stops"    | 1997      | "Britpop"      | 104
  pineapple      | "Pineapple Motel"  | "Coco Reyes"       | 2003      | "tropical pop" | 100
  foxes          | "Run with Foxes"   | "Hearth & Hollow"  | 2011      | "indie stomp"  | 110
  houseplant     | "Houseplant"       | "sleepy tuesday"   | 2020      | "lo-fi"        | 86
}

pub const bar_beats = 4
pub const phrase_beats = 16
