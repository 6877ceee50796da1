import ../rules/dj { chat, night_of, run_until, start_blend_at, start_cut_at, start_matched_blend }
import ../rules/evening { evenings }
import ../rules/leaving
import ../rules/records { Record }
import ../rules/talk { mended_count }

test "a couple's caption follows how they talked, and whether they had old business" {
  for (talk, opening) in [
    (chat(:mo, :telephone, :geoff, :umbrella, 0), "Shared a taxi"),
    (chat(:mo, :foxes, :geoff, :umbrella, 0), "Walked the dog"),
    (chat(:mo, :telephone, :tom, :lighthouse, 0), "Nobody saw this"),
    (chat(:mo, :foxes, :tom, :lighthouse, 0), "Shared a ride"),
  ] {
    expect couple_caption(talk, :full_house).starts_with(opening)
  }
}

test "each of a pair who quarreled is said to have quarreled with the other" {
  night = night_of([(:thunder, :cut), (:ferry, :two_phrases)])
  expect guest_caption(:mo, night).starts_with("Quarreled with Geoff,")
  expect guest_caption(:geoff, night).starts_with("Quarreled with Mo,")
  expect guest_caption(:tom, night) == "Typed a message, deleted it, and missed his stop."
}

test "the newlyweds say that nobody made up, or that everyone did, only if it's so" {
  mended = each(0..=7)
  expect thanks(mended, [], 0).contains("exactly as they came") == (mended == 0)
  expect thanks(mended, [], 0).contains("Every last one") == (mended == 7)
}

// Most captions tell of what came after the party. These are the ones that say what happened at it.
fn expect_a_true_account(night: Night) {
  talks = night.talks
  couples = leaving.couples(talks)
  note = thanks(mended_count(talks), couples, 0)
  if note.contains("exactly as they came") { expect couples.is_empty() }
  if note.contains("feuds are all intact") {
    expect not couples.is_empty() and couples.all(couple => couple.tie() is none)
  }

  for guest in leaving.singles(couples) {
    caption = guest_caption(guest, night)
    theirs = talks.filter(talk => talk.has(guest))
    if caption.contains("Nearly said hello") { expect theirs.is_empty() }
    if caption.contains("Said hello") { expect not theirs.is_empty() }
    for other in Guest.all {
      if caption.contains("Quarreled with {other.called},") {
        expect theirs.any(talk => talk.has(other) and talk.tone() == :quarrel)
      }
    }
  }
}

test "after any long blend, and whenever the night is called, the account says only what happened" {
  var night = night_of([(each(Record.all), :cut)])
  start_matched_blend(edit night, each(Record.all), :four_phrases)
  expect_a_true_account(night)
  while night.mixer.blend is not none {
    night.advance()
    expect_a_true_account(night)
  }
}

fn expect_a_true_evening(night: Night) {
  account = leaving.account(night)
  note = thanks(mended_count(night.talks), account.couples, account.absent.size)
  if note.contains("Everyone went home") { expect account.absent.is_empty() }
  for guest in account.absent { expect guest_caption(guest, night) == excuse(guest.tie()) }
  for guest in account.alone {
    caption = guest_caption(guest, night)
    if caption.starts_with("Quarreled") {
      expect night.talks.any(talk => talk.tie() == guest.tie() and talk.tone() == :quarrel)
    } else if night.departure(guest) is not none {
      expect caption == reason(guest.tie())
    } else {
      expect caption != reason(guest.tie())
      for words in ["Left early", "that van", "looked familiar", "missed his stop"] {
        expect not caption.contains(words)
      }
    }
  }
}

test "whenever an evening is called, nobody is said to have stayed, gone or been seen who wasn't" {
  var night = Night(evening: :numbered(each(1..=7)))
  expect_a_true_evening(night)
  start_cut_at(edit night, 60, :thunder)
  start_blend_at(edit night, 88, each(Record.ferry, Record.houseplant), 90, :four_phrases)
  for beat in 100..=960 by 20 {
    run_until(edit night, beat)
    expect_a_true_evening(night)
  }
}

// Ways of saying that someone was gone before the end.
const early_words = ["early", "before the", "before midnight", "slipped", "sneaked", "by taxi"]

fn expect_to_have_stayed(guest: Guest, caption: Str) {
  expect not caption.contains(reason(guest.tie()))
  for words in early_words {
    expect not caption.lower_ascii().replace("nearly", "").contains(words)
  }
}

test "in any night, whenever it's called, no caption has a guest leave early unless they did" {
  var night = Night(evening: evenings[each(0..=7)])
  start_cut_at(edit night, 0, each(Record.all))
  start_blend_at(
    edit night,
    40,
    each(Record.cherry, Record.foxes, Record.houseplant),
    100,
    :four_phrases,
  )
  for beat in 40..=960 by 40 {
    run_until(edit night, beat)
    account = leaving.account(night)
    for guest in account.alone.filter(guest => night.departure(guest) is none) {
      expect_to_have_stayed(guest, guest_caption(guest, night))
    }

    for couple in account.couples {
      expect_to_have_stayed(couple.first.guest, couple_caption(couple, night.evening))
    }
  }
}
