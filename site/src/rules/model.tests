// A slow, plain telling of what the guests do, to compare with whole nights. It's given the
// turntables' state, and reads the tables of guests, but it must call none of the rules' code.
import random
import ./evening { Evening, Number, arrival_minute }
import ./guests { Guest, Mood, Tie, mood_of }
import ./mixer { Length, Mixer, fastest, slowest }
import ./night { Night, night_beats }
import ./records { Record }

// `heard` is how many beats they've listened for, and `danced` is how many of this blend's beats
// they've danced through without a break.
data Person { tune: Record? = none, heard: Int = 0, is_up: Bool = false, danced: Int = 0 }
data Chat { guests: [Guest; 2], tunes: [Record?; 2], start: Int, window: Int }

// `taxis` has the beat on which each is due, until it goes or is sent away.
data Room {
  beat: Int = 0,
  expected: Map<Guest, Int> = Map(),
  taxis: Map<Guest, Int> = Map(),
  gone: Map<Guest, Int> = Map(),
  people: List<Person> = List.filled(14, Person {}),
  chats: List<Chat> = [],
  // Who has been called since the last beat.
  called: List<Guest> = [],
  calls_used: Int = 0,
}

fn room_for(evening: Evening) -> Room {
  var room = Room {}
  :numbered(number) = evening else return room
  for tie in Tie.all {
    for guest in [tie.first, tie.second] {
      if [Guest.mo, :kit, :priya, :dez, :carol, :lenny, :odette].has(guest) {
        room.expected[guest] = 4 * arrival_minute(number, tie)
      } else {
        room.taxis[guest] = 4 * (arrival_minute(number, tie) + 30)
      }
    }
  }

  room
}

fn Room.person(self, guest: Guest) -> Person { @people[Int(guest)] }

fn Room.current(self) -> List<Chat> { @chats.filter(chat => @beat < chat.start + 32) }

fn Room.chats_of(self, one: Guest, other: Guest) -> List<Chat> {
  @chats.filter(chat => chat.guests.has(one) and chat.guests.has(other))
}

fn Chat.went_well(self) -> Bool {
  moods = [0, 1].map(side => mood_of(@guests[side], @tunes[side] else panic("a talker has a tune")))
  moods.has(Mood.tender) or not moods.has(Mood.sore)
}

fn Room.has_made_up(self, tie: Tie) -> Bool {
  @chats_of(tie.first, tie.second).any(chat => chat.went_well())
}

fn Room.is_hopeful(self, tie: Tie) -> Bool {
  not @has_made_up(tie) and @chats_of(tie.first, tie.second).size < 2
}

fn Room.have_danced(self, one: Guest, other: Guest, beats: Int) -> Bool {
  [one, other].all(guest => @person(guest).is_up and @person(guest).danced >= beats)
}

fn Room.would_mingle(self, guest: Guest) -> Bool {
  Tie.all.filter(tie => guest == tie.first or guest == tie.second).all(tie => {
    are_both_stirred = @person(tie.first).tune is not none and @person(tie.second).tune is not none
    not @has_made_up(tie) and not (@is_hopeful(tie) and are_both_stirred)
  })
}

fn Room.next_to_talk(self) -> [Guest; 2]? {
  for tie in Tie.all {
    if @is_hopeful(tie) and @have_danced(tie.first, tie.second, 16) {
      return [tie.first, tie.second]
    }
  }

  if not @current().is_empty() { return none }
  for one in Guest.all {
    for other in Guest.all[Int(one) + 1..] {
      if @have_danced(one, other, 32)
          and @person(one).tune != @person(other).tune
          and not Tie.all.any(tie => tie.first == one and tie.second == other)
          and @would_mingle(one)
          and @would_mingle(other)
          and @chats_of(one, other).is_empty() {
        return [one, other]
      }
    }
  }

  none
}

// A call is used on someone seated in the hall, if it would have them up on the next beat. `decks`
// is as it would stand then.
fn Room.call(edit self, guest: Guest, decks: Mixer) {
  if @calls_used == 3 or @called.has(guest) or @person(guest).is_up { return }
  if @expected.has(guest) or @current().any(chat => chat.guests.has(guest)) { return }
  var trial = copy self
  trial.called.push(guest)
  trial.advance(decks)
  if trial.person(guest).is_up {
    @called.push(guest)
    @calls_used += 1
  }
}

// `decks` is as it stands on the new beat.
fn Room.advance(edit self, decks: Mixer) {
  @beat += 1
  (elapsed, drift) = (decks.blend?.elapsed else -1, decks.blend?.drift else 0)
  var tunes: List<Record> = [decks.playing.record]
  if elapsed >= 0 and decks.cued is some(deck) { tunes.push(deck.record) }

  @expected.retain((_, due) => due > @beat)
  for chat in @chats {
    if chat.start + 32 == @beat and chat.went_well() {
      @taxis.retain((guest, _) => not chat.guests.has(guest))
    }
  }

  current = @current()
  for guest in Guest.all {
    was = @person(guest)
    tune = tunes.last_where(record => mood_of(guest, record) is not none)
    is_talking = current.any(chat => chat.guests.has(guest))
    if @taxis.get(guest) is some(due) and due <= @beat and tune is none and not is_talking {
      _ = @taxis.swap_remove(guest)
      @gone[guest] = @beat
    }

    if tune is none or is_talking or @expected.has(guest) or @gone.has(guest) {
      @people[Int(guest)] = Person {}
    } else if @called.has(guest) and drift.abs() <= guest.nerve.tolerance {
      @people[Int(guest)] = Person { tune, heard: guest.nerve.hesitation, is_up: true }
    } else if was.tune is none or drift.abs() > guest.nerve.tolerance {
      @people[Int(guest)] = Person { tune }
    } else {
      heard = was.heard + 1
      danced = if was.is_up and elapsed > 0 { was.danced + 1 } else { 0 }
      @people[Int(guest)] = Person { tune, heard, is_up: heard >= guest.nerve.hesitation, danced }
    }
  }

  @called = []
  window = [0, 1, 2].first_where(each => current.all(chat => chat.window != each)) else return
  [one, other] = @next_to_talk() else return
  their_tunes = [@person(one).tune, @person(other).tune]
  @chats.push(Chat { guests: [one, other], tunes: their_tunes, start: @beat, window })
  @people[Int(one)] = Person {}
  @people[Int(other)] = Person {}
}

// This DJ keeps blending, mostly at matched speeds, and now and then knocks a turntable.
fn improvise(edit night: Night, edit dice: random.Rng) {
  if night.mixer.blend is none and dice.below(3) == 0 {
    record = Record.all[dice.below(Record.all.size)]
    tempo = night.mixer.playing.tempo.clamp(slowest(record), fastest(record))
    night.apply(:cue(record))
    night.apply(:set_playing_tempo(tempo))
    night.apply(:set_cued_tempo(night.mixer.playing.tempo))
    is_matched = night.mixer.playing.tempo == tempo
    night.apply(:start_blend(if is_matched { Length.all[1 + dice.below(3)] } else { :cut }))
  } else if dice.below(100) == 0 {
    night.apply(:set_cued_tempo(night.mixer.playing.tempo + dice.between(-60, 60)))
  } else if dice.below(8) == 0 {
    night.apply(:set_cued_tempo(night.mixer.playing.tempo))
  }
}

// This DJ tries anybody's name, and so is mostly refused.
fn try_calls(edit night: Night, edit room: Room, edit dice: random.Rng) {
  var decks = copy night.mixer
  decks.advance()
  while dice.below(5) == 0 {
    guest = Guest.all[dice.below(Guest.all.size)]
    _ = night.call(guest)
    room.call(guest, decks)
    expect night.calls_left() == 3 - room.calls_used
  }
}

fn compare_night(seed: Int, evening: Evening = :full_house, calls_from: Int = night_beats) -> Room {
  var night = Night(evening: evening), room = room_for(evening), dice = random.new(seed)
  for beat in 0..night_beats {
    if beat >= calls_from { try_calls(edit night, edit room, edit dice) }
    improvise(edit night, edit dice)
    night.advance()
    room.advance(night.mixer)
    expect night.stances.map(stance => (stance.record(), stance is :dancing(_)))
      == room.people.map(person => (person.tune, person.is_up))
    expect night.departures == Guest.all.map(guest => room.gone.get(guest))
  }

  expect room.chats == night.talks.map(talk => Chat {
    guests: [talk.first.guest, talk.second.guest],
    tunes: [talk.first.record, talk.second.record],
    start: talk.start,
    window: talk.window,
  })

  room
}

test "on every beat of any night, the guests do what the plain model says" (seed: u32) {
  _ = compare_night(seed)
}

test "the model agrees on nights that have small talk, second tries and a full hall" {
  rooms = List.filled_by(20, seed => compare_night(seed))
  pairs = Tie.all.map(tie => [tie.first, tie.second])
  expect rooms.sum(room => room.chats.count(chat => not pairs.has(chat.guests))) >= 20
  expect rooms.any(room => room.chats.any(chat => chat.window == 2))
  expect rooms.any(
    room => Tie.all.any(tie => not room.is_hopeful(tie) and not room.has_made_up(tie))
  )
}

test "on every beat of any evening, the guests come and go as the plain model says" (
  seed: u32,
  number: Number,
) {
  _ = compare_night(seed, evening: :numbered(number))
}

test "the model agrees on evenings when taxis wait, are sent away, and outlast a quarrel" {
  rooms = List.filled_by(20, seed => compare_night(seed, evening: :numbered(seed + 1)))
  expect rooms.sum(room => 7 - room.gone.size - room.taxis.size) >= 20

  // Every taxi is due at a multiple of five minutes.
  expect rooms.any(room => room.gone.any((_, beat) => beat % 20 != 0))
  expect rooms.any(room => room.chats.any(chat => {
    chat.guests.any(guest => room.gone.get(guest) == chat.start + 32)
  }))
}

type Beat = Int where 0 <= it < night_beats

test "on every beat of a night with calls, the guests do what the plain model says" (
  seed: u32,
  evening: Evening,
  first_call: Beat,
) {
  _ = compare_night(seed, evening: evening, calls_from: first_call)
}

test "the model agrees on nights that use all three calls, early or late" {
  for seed in 0..12 {
    evening = if seed % 2 == 0 { Evening.full_house } else { Evening.numbered(seed) }
    expect compare_night(seed, evening: evening, calls_from: 30 * seed).calls_used == 3
  }
}

// A hash of what every guest did on every beat of an improvised night, and of who talked when.
fn fingerprint(seed: Int, evening: Evening) -> u32 {
  var night = Night(evening: evening), dice = random.new(seed), story = List<Int>()
  for _ in 0..night_beats {
    improvise(edit night, edit dice)
    night.advance()
    for stance in night.stances {
      story.push(match stance {
        :idle => 0
        :dancing(record) => 1 + Int(record)
        :listening(record, beats) => 100 * (1 + beats) + Int(record)
      })
    }
  }

  for went in night.departures { story.push(went else 0) }
  for talk in night.talks {
    story.extend([Int(talk.first.guest), Int(talk.second.guest), talk.start, talk.window])
  }

  var hash: u32 = 0
  for number in story { hash = hash *% 31 +% u32(number) }
  hash
}

// The model could be changed along with the code, but these recordings can't. They're of nights
// without calls, and may change only when a rule does.
test "eight recorded nights replay beat for beat, with the same talks and departures" {
  expect List.filled_by(4, seed => fingerprint(seed, :full_house))
    == [1753748554, 2004149393, 1243569282, 415600382]
  expect List.filled_by(4, seed => fingerprint(seed, :numbered(seed + 1)))
    == [2504373701, 2683931691, 3849975195, 561198251]
}
