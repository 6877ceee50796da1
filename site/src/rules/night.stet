// The whole night, a beat at a time. The rules of the game are the claims on `Night`, which begin
// with the three in SPEC.md, and those on `Night.advance` and `Night.call`.
import ./call { Call, Refusal, calls_a_night }
import ./evening { Evening }
import ./guests { Guest, Tie }
import ./matchmaker
import ./mixer { Mixer, Move }
import ./records { Record, phrase_beats }
import ./stance { Stance, respond }
import ./talk { Speaker, Talk, has_got_on, window_count }
import ./terms {
  beats_blended, can_be_heard, has_a_try_left, has_dismissed_taxi, has_free_window, has_walked_in,
  have_spoken, hears_a_clash, hears_a_memory, is_between, is_cutting, is_in_conversation,
  is_in_history, is_quarrel, is_small_talk, is_taxi_time, is_under_way, responds_to, share_a_guest,
  shared_floor, stirs, takes_part, takes_usual_time, was_called,
}

// The night runs from eight until midnight, and each bar of music is a minute of it.
pub const night_beats = 960

const opening_record = Record.mirrorball

pub type Night {
  pub readonly evening: Evening,
  pub readonly mixer: Mixer,
  // There's one for each guest, in the order of `Guest.all`.
  pub readonly stances: List<Stance>,
  // The beat on which each guest went, if they have, in the same order.
  pub readonly departures: List<Int?>,
  // Who danced through each beat that has gone by.
  pub readonly floors: List<List<Guest>> = [],
  // Every conversation so far, oldest first.
  pub readonly talks: List<Talk> = [],
  // Every call so far, oldest first.
  pub readonly calls: List<Call> = [],
}
  claim @stances.size == Guest.all.size and @departures.size == Guest.all.size

  // --- SPEC.md's three rules ---

  // 1. Guests respond only to tunes that are audible and that figure in their own histories.
  claim every guest: Guest {
    every record: Record {
      if responds_to(record, @stances[Int(guest)]) {
        can_be_heard(record, @mixer) and is_in_history(record, guest)
      }
    }
  }

  // 2. Two people talk only after sharing the floor for a full phrase of music.
  claim every talk in @talks {
    talk.first.guest != talk.second.guest
      and shared_floor(@floors, talk.first.guest, talk.second.guest, 16, talk.start)
  }

  // 3. Each guest is in one conversation at most: one has ended before their next begins.
  claim every later in 0..@talks.size {
    every earlier in 0..later {
      if share_a_guest(@talks[earlier], @talks[later]) {
        @talks[earlier].start + 32 <= @talks[later].start
      }
    }
  }

  // --- Dancing ---

  // Someone who knows both records of a blend responds to the new one.
  claim every guest: Guest {
    every record: Record {
      if responds_to(record, @stances[Int(guest)]) { stirs(record, guest, @mixer) }
    }
  }

  // In a cut nobody talks, and no dancer sits down who knows the record that's playing.
  claim every method {
    if is_cutting(old @mixer) {
      @talks == old @talks and every guest: Guest {
        if (old @stances)[Int(guest)] is :dancing(_)
            and is_in_history(@mixer.playing.record, guest) {
          @stances[Int(guest)] == :dancing(@mixer.playing.record)
        }
      }
    }
  }

  // --- Talking ---

  // A conversation begins only once a blend has run for a phrase, or two for small talk, so all the
  // beats that were shared fall within that blend. Each talks about the record that stirs them
  // then.
  claim every method {
    every talk in @talks[(old @talks).size..] {
      talk.start == @floors.size
        and beats_blended(@mixer) >= (if is_small_talk(talk) { 32 } else { 16 })
        and stirs(talk.first.record, talk.first.guest, @mixer)
        and stirs(talk.second.record, talk.second.guest, @mixer)
    }
  }

  // Each conversation has one of the three windows to itself.
  claim every later in 0..@talks.size {
    0 <= @talks[later].window < 3 and every earlier in 0..later {
      if @talks[earlier].window == @talks[later].window {
        @talks[earlier].start + 32 <= @talks[later].start
      }
    }
  }

  // A pair talk again only after a quarrel, and never a third time. The first of them speaks first.
  claim every tie: Tie {
    every at in 0..@talks.size {
      if is_between(tie, @talks[at]) {
        has_a_try_left(tie, @talks[..at]) and @talks[at].first.guest == tie.first
      }
    }
  }

  // Small talk takes two phrases, and is between people from different records who haven't spoken.
  claim every at in 0..@talks.size {
    if is_small_talk(@talks[at]) {
      not have_spoken(@talks[at].first.guest, @talks[at].second.guest, @talks[..at])
        and shared_floor(
          @floors,
          @talks[at].first.guest,
          @talks[at].second.guest,
          32,
          @talks[at].start,
        )
        and @talks[at].first.record != @talks[at].second.record
    }
  }

  // Someone who's talking is off the floor, and takes no notice of the music.
  claim every talk in @talks {
    if is_under_way(talk, @floors.size) {
      @stances[Int(talk.first.guest)] is :idle and @stances[Int(talk.second.guest)] is :idle
    }
  }

  // --- Calls ---

  // No night has more than three calls, and none is ever given back.
  claim @calls.size <= 3
  claim every method { @calls.starts_with(old @calls) }
  claim every method except [call] { @calls == old @calls }

  // --- Coming and going ---

  // Nobody responds to music before they've come or after they've gone.
  claim every guest: Guest {
    if @stances[Int(guest)] is not :idle {
      has_walked_in(guest, @evening, @floors.size) and @departures[Int(guest)] is none
    }
  }

  // Nobody talks before they've come.
  claim every talk in @talks {
    has_walked_in(talk.first.guest, @evening, talk.start)
      and has_walked_in(talk.second.guest, @evening, talk.start)
  }

  // Nobody goes before their taxi is due. Any conversation of theirs had ended, and was a quarrel.
  claim every guest: Guest {
    if @departures[Int(guest)] is some(went) {
      is_taxi_time(guest, @evening, went) and went <= @floors.size and every talk in @talks {
        if takes_part(guest, talk) { talk.start + 32 <= went and is_quarrel(talk) }
      }
    }
  }

  // Nobody goes while a record from their history is audible, and nobody comes back.
  claim every method {
    @evening == old @evening and every guest: Guest {
      if @departures[Int(guest)] != (old @departures)[Int(guest)] {
        (old @departures)[Int(guest)] is none
          and @departures[Int(guest)] == @floors.size
          and not hears_a_memory(guest, @mixer)
      }
    }
  }

  // --- The record of the night, which the rules above rely on ---

  // The past is never rewritten, and a beat is recorded with just those who were dancing.
  claim every method {
    @talks.starts_with(old @talks)
      and (@floors == old @floors or @floors == old @floors + [old @dancers()])
  }

  // A blend counts the same beats as the night does, and its two records never change.
  claim every method {
    if beats_blended(@mixer) > 0 {
      beats_blended(old @mixer) >= 0
        and beats_blended(@mixer) - beats_blended(old @mixer) == @floors.size - (old @floors).size
        and every record: Record {
          can_be_heard(record, @mixer) == can_be_heard(record, old @mixer)
        }
    }
  }

pub fn Night.new(evening: Evening = :full_house) -> Night {
  claim result.evening == evening and result.calls.is_empty()

  Night {
    evening,
    mixer: Mixer(opening_record),
    stances: List.filled(Guest.all.size, Stance.idle),
    departures: List<Int?>.filled(Guest.all.size, none),
  }
}

pub fn Night.beat(self) -> Int { @floors.size }

pub fn Night.is_over(self) -> Bool { @beat() >= night_beats }

pub fn Night.stance(self, guest: Guest) -> Stance { @stances[Int(guest)] }

pub fn Night.has_come(self, guest: Guest) -> Bool { @evening.has_come(guest, @beat()) }

pub fn Night.departure(self, guest: Guest) -> Int? { @departures[Int(guest)] }

pub fn Night.is_in_hall(self, guest: Guest) -> Bool {
  @has_come(guest) and @departure(guest) is none
}

pub fn Night.dancers(self) -> List<Guest> {
  claim every guest: Guest { result.has(guest) == (@stances[Int(guest)] is :dancing(_)) }

  Guest.all.filter(guest => @stance(guest) is :dancing(_))
}

pub fn Night.talks_now(self) -> List<Talk> {
  claim result == @talks.filter(talk => is_under_way(talk, @floors.size))

  // Nobody is ever wanted at two windows at once.
  claim every talk in result {
    every other in result {
      talk == other
        or (talk.first.guest != other.first.guest
          and talk.first.guest != other.second.guest
          and talk.second.guest != other.second.guest)
    }
  }

  @talks.filter(talk => talk.is_on_at(@beat()))
}

pub fn Night.finished_talks(self) -> List<Talk> {
  claim result == @talks.filter(talk => not is_under_way(talk, @floors.size))

  @talks.filter(talk => not talk.is_on_at(@beat()))
}

pub fn Night.is_talking(self, guest: Guest) -> Bool {
  claim result == is_in_conversation(guest, @talks, @floors.size)

  @is_talking_at(guest, @beat())
}

fn Night.is_talking_at(self, guest: Guest, beat: Int) -> Bool {
  @talks.any(talk => talk.has(guest) and talk.is_on_at(beat))
}

// How many beats of this blend two guests have danced through together, without a break.
pub fn Night.shared_beats(self, one: Guest, other: Guest) -> Int {
  claim 0 <= result <= max(beats_blended(@mixer), 0)
  claim shared_floor(@floors, one, other, result, @floors.size)
  claim result >= beats_blended(@mixer)
    or not shared_floor(@floors, one, other, result + 1, @floors.size)

  limit = min(@mixer.blend?.elapsed else 0, @beat())
  var shared = 0
  while shared < limit {
    floor = @floors[@beat() - 1 - shared]
    if not (floor.has(one) and floor.has(other)) { break }
    shared += 1
  }

  shared
}

pub fn Night.apply(edit self, move: Move) {
  claim @floors == old @floors and @talks == old @talks and @stances == old @stances
  claim @departures == old @departures

  @mixer.apply(move)
}

pub fn Night.calls_left(self) -> Int {
  claim result == 3 - @calls.size

  calls_a_night - @calls.size
}

// Whether a guest has been called since the last beat.
pub fn Night.is_called(self, guest: Guest) -> Bool { @calls.has(Call { guest, beat: @beat() }) }

// Why a guest can't be called just now, or none if a call would have them dancing on the next beat.
pub fn Night.refusal(self, guest: Guest) -> Refusal? {
  claim (result is none) == @can_be_called(guest)

  if @is_called(guest) { return :already_called }
  if @stance(guest) is :dancing(_) { return :dancing }
  if @calls_left() == 0 { return :none_left }
  if not @is_in_hall(guest) { return :away }
  if @is_talking(guest) { return :talking }

  var next = copy @mixer
  next.advance()
  match respond(guest, @stance(guest), next, is_called: true) {
    :idle => :not_their_song
    :listening(_, _) => :clash
    :dancing(_) => none
  }
}

// Calls a guest to the floor, or returns why not. A call that's refused uses nothing.
pub fn Night.call(edit self, guest: Guest) -> Refusal? {
  claim (result is none) == (old self).can_be_called(guest)
  claim if result is none {
    identical(self, Night { ..old self, calls: old @calls + [Call { guest, beat: @floors.size }] })
  } else {
    identical(self, old self)
  }

  refusal = @refusal(guest)
  if refusal is none { @calls.push(Call { guest, beat: @beat() }) }
  refusal
}

// Moves on to the next beat. At most one conversation begins on it.
pub fn Night.advance(edit self) {
  claim @floors == old @floors + [old @dancers()]
  claim @talks.size <= (old @talks).size + 1

  // A conversation does begin if a pair who have a try left have shared a phrase of the blend, are
  // both still dancing, and have a window to go to.
  claim if @talks.size == (old @talks).size {
    every tie: Tie {
      not (has_a_try_left(tie, @talks) and @can_talk(tie.first, tie.second))
    }
  }

  // Everyone in the hall who isn't talking responds to the record that stirs them.
  claim every guest: Guest { @heeds_the_music(guest) }

  // A guest who has just been called gets up at once, and everyone else in their usual time.
  claim every guest: Guest { @gets_up_on_time(guest, old self) }

  // Nobody outstays their taxi without a reason.
  claim every guest: Guest { not @is_overdue(guest) }

  @begin_next_beat()
  for (one, other) in matchmaker.wishes(self) {
    if @begin_talk(one, other) { return }
  }
}

// All that happens on a new beat before anyone can begin to talk.
fn Night.begin_next_beat(edit self) {
  claim @floors == old @floors + [old @dancers()]
  claim @talks == old @talks
  claim every guest: Guest { @heeds_the_music(guest) }
  claim every guest: Guest { @gets_up_on_time(guest, old self) }
  claim every guest: Guest { not @is_overdue(guest) }

  var mixer = @mixer
  mixer.advance()
  stances = Guest.all.map(guest => @next_stance(guest, mixer))
  departures = Guest.all.map(guest => @next_departure(guest, stances[Int(guest)]))

  @floors.push(@dancers())
  @mixer = mixer
  @stances = stances
  @departures = departures

  // Whoever has just gone was idle, and so had none of their records to hear.
  prove every guest: Guest {
    if @departures[Int(guest)] != (old @departures)[Int(guest)] {
      not hears_a_memory(guest, @mixer)
    }
  }
}

// What a guest does on the next beat, when the turntables stand as in `mixer`. Someone who's deep
// in conversation takes no notice of the music.
fn Night.next_stance(self, guest: Guest, mixer: Mixer) -> Stance {
  is_away = not @evening.has_come(guest, @beat() + 1) or @departure(guest) is not none
  if is_away or @is_talking_at(guest, @beat() + 1) { return :idle }
  respond(guest, @stance(guest), mixer, is_called: @is_called(guest))
}

// The beat on which a guest went, if they've gone by the next, where they have this stance. A taxi
// waits for a song or a conversation, and one that went well sends it away.
fn Night.next_departure(self, guest: Guest, stance: Stance) -> Int? {
  claim if @departures[Int(guest)] is none and result is some(went) {
    every talk in @talks {
      if takes_part(guest, talk) { talk.start + 32 <= went and is_quarrel(talk) }
    }
  }

  claim if result is none and stance is :idle and is_taxi_time(guest, @evening, @floors.size + 1) {
    is_in_conversation(guest, @talks, @floors.size + 1)
      or has_dismissed_taxi(guest, @talks, @floors.size + 1)
  }

  if @departure(guest) is some(went) { return went }
  beat = @beat() + 1
  if not @evening.is_taxi_due(guest, beat) or has_got_on(guest, @talks) { return none }
  if stance is not :idle or @is_talking_at(guest, beat) { none } else { beat }
}

// Takes two dancers aside to talk, or returns false if the rules don't allow that.
fn Night.begin_talk(edit self, one: Guest, other: Guest) -> Bool {
  proved require matchmaker.may_wish(self, one, other)
  claim @floors == old @floors
  claim result == (old self).can_talk(one, other)
  claim if result { @talks.size == (old @talks).size + 1 } else { identical(self, old self) }
  claim @mixer == old @mixer and @departures == old @departures
  claim if result {
    takes_part(one, @talks[@talks.size - 1]) and takes_part(other, @talks[@talks.size - 1])
  }

  claim every guest: Guest {
    guest == one or guest == other or @stances[Int(guest)] == (old @stances)[Int(guest)]
  }

  if one == other or @is_talking(one) or @is_talking(other) { return false }
  if @shared_beats(one, other) < phrase_beats { return false }
  :dancing(record) = @stance(one) else return false
  :dancing(other_record) = @stance(other) else return false
  window = @free_window() else return false

  first = Speaker { guest: one, record }
  second = Speaker { guest: other, record: other_record }
  @talks.push(Talk { first, second, start: @beat(), window })
  @stances[Int(one)] = :idle
  @stances[Int(other)] = :idle
  true
}

fn Night.free_window(self) -> Int? {
  for window in 0..window_count {
    if not @talks_now().any(talk => talk.window == window) { return window }
  }

  none
}

// --- The words of the claims above that need a whole night. The rest are in terms.stet. ---

spec fn Night.heeds_the_music(self, guest: Guest) -> Bool {
  not @is_present(guest)
    or is_in_conversation(guest, @talks, @floors.size)
    or every record: Record {
      responds_to(record, @stances[Int(guest)]) == stirs(record, guest, @mixer)
    }
}

// `before` is the night a beat ago. Someone who was called then is up, unless the DJ has since cut
// their record off. Everyone else takes their usual time, whatever calls were made earlier.
spec fn Night.gets_up_on_time(self, guest: Guest, before: Night) -> Bool {
  if was_called(guest, @calls, before.floors.size) {
    not before.would_get_up(guest) or @stances[Int(guest)] is :dancing(_)
  } else {
    takes_usual_time(guest, before.stances[Int(guest)], @stances[Int(guest)], @mixer)
  }
}

spec fn Night.is_present(self, guest: Guest) -> Bool {
  has_walked_in(guest, @evening, @floors.size) and @departures[Int(guest)] is none
}

// Whether a guest is still here though their taxi is due, with nothing to keep them.
spec fn Night.is_overdue(self, guest: Guest) -> Bool {
  @departures[Int(guest)] is none
    and is_taxi_time(guest, @evening, @floors.size)
    and not hears_a_memory(guest, @mixer)
    and not is_in_conversation(guest, @talks, @floors.size)
    and not has_dismissed_taxi(guest, @talks, @floors.size)
}

spec fn Night.can_be_called(self, guest: Guest) -> Bool {
  @calls.size < 3 and not was_called(guest, @calls, @floors.size) and @would_get_up(guest)
}

// Whether a guest is seated in the hall, and the next beat has a record of theirs and no clash.
spec fn Night.would_get_up(self, guest: Guest) -> Bool {
  var next = copy @mixer
  next.advance()
  @stances[Int(guest)] is not :dancing(_)
    and @is_present(guest)
    and not is_in_conversation(guest, @talks, @floors.size)
    and hears_a_memory(guest, next)
    and not hears_a_clash(guest, next)
}

spec fn Night.can_talk(self, one: Guest, other: Guest) -> Bool {
  one != other
    and @stances[Int(one)] is :dancing(_)
    and @stances[Int(other)] is :dancing(_)
    and beats_blended(@mixer) >= 16
    and shared_floor(@floors, one, other, 16, @floors.size)
    and has_free_window(@talks, @floors.size)
}
