// The words of every conversation that there could be, against who its two guests are.
import ../rules/dj { chat }
import ../rules/guests { Guest, tie_between }
import ../rules/records { Record }
import ../rules/talk { Talk }
import ./captions { couple_caption, thanks }
import ./dialogue { lines_of }

const families: List<List<Guest>> = [
  [:mo, :geoff, :bev, :carol, :juno, :walt],
  [:winston, :dez, :ray, :odette],
]

fn is_in_one_family(talk: Talk) -> Bool {
  families.any(family => family.has(talk.first.guest) and family.has(talk.second.guest))
}

fn records_of(guest: Guest) -> List<Record> { Record.all.filter(record => guest.remembers(record)) }

fn all_small_talk() -> List<Talk> {
  var talks = List<Talk>()
  for one in Guest.all {
    for other in Guest.all {
      if one == other or tie_between(one, other) is not none { continue }
      for record in records_of(one) {
        talks += records_of(other).map(other_record => chat(one, record, other, other_record, 0))
      }
    }
  }

  talks
}

// What's said after the two memories, and the caption if they can leave together.
fn words_of(talk: Talk) -> List<Text> {
  lines = lines_of(talk)[2..].map(line => line.words)
  if talk.is_warm() { lines + [couple_caption(talk, :full_house)] } else { lines }
}

test "no line or caption of small talk serves both relatives and others, or two tones" {
  var first_use = Map<Text, Talk>()
  for talk in all_small_talk() {
    for words in words_of(talk) {
      earlier = first_use.get_or_insert(words, talk)
      expect (words, is_in_one_family(talk), talk.tone())
        == (words, is_in_one_family(earlier), earlier.tone())
    }
  }
}

test "only relatives are called family, and only others are called friends" {
  for talk in all_small_talk() {
    note: List<Text> = if talk.is_warm() { [thanks(0, [talk], 0)] } else { [] }
    wrong_word = if is_in_one_family(talk) { "friend" } else { "family" }
    for words in words_of(talk) + note { expect not words.contains(wrong_word) }
  }
}

test "new friends leave with the centerpiece, the quiches or the elbows only if they talked of them" {
  props = ["centerpiece", "quiches", "elbows"]
  for talk in all_small_talk().filter(talk => talk.tone() == :laughter) {
    if is_in_one_family(talk) { continue }
    said = lines_of(talk)[2..].map(line => line.words).join(" ")
    taken = props.filter(prop => couple_caption(talk, :full_house).contains(prop))
    expect taken.size == 1 and taken == props.filter(prop => said.contains(prop))
  }
}

test "when friends and relatives both leave together, the newlyweds tell them apart" {
  couples = [chat(:mo, :telephone, :walt, :whistle, 0), chat(:tom, :lighthouse, :bev, :cherry, 40)]
  expect thanks(0, couples, 0).ends_with("new friends leave together. Some of the family did, too.")
}
