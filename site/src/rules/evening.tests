import codec
import sha256

fn arrival_of(guest: Guest, evening: Evening) -> Int {
  evening.arrival(guest) else panic("a latecomer has a time")
}

fn latecomers(evening: Evening) -> List<Guest> {
  Guest.all
    .filter(guest => evening.arrival(guest) is not none)
    .sorted_by(guest => arrival_of(guest, evening))
}

fn running_order(evening: Evening) -> Text {
  latecomers(evening).map(guest => guest.called).join(" ")
}

test "in Full house nobody is late, and nobody has a taxi" {
  guest = each(Guest.all)
  expect Evening.full_house.arrival(guest) is none and Evening.full_house.taxi_due(guest) is none
}

test "every evening has the same seven times, and a taxi 30 minutes after each" {
  for evening in evenings[1..] {
    late = latecomers(evening)
    expect late.map(guest => arrival_of(guest, evening)) == [0, 80, 240, 300, 480, 640, 720]
    expect Guest.all.filter(guest => evening.taxi_due(guest) is not none)
      == [Guest.geoff, :tom, :bev, :juno, :winston, :ray, :walt]
    for guest in late {
      expect evening.taxi_due(guest) is none
      expect evening.taxi_due(passenger_of(guest.tie())) == arrival_of(guest, evening) + 120
    }
  }
}

test "no two evenings are alike" {
  expect evenings.size == 100 and Set.of(evenings[1..].map(running_order)).size == 99
}

// Players have links to these, so none of them may ever change.
test "a number always means the same order" {
  expect running_order(:numbered(1)) == "Mo Kit Priya Dez Carol Lenny Odette"
  expect running_order(:numbered(2)) == "Lenny Mo Odette Dez Kit Carol Priya"
  expect running_order(:numbered(99)) == "Mo Lenny Carol Kit Priya Odette Dez"
  expect codec.hex(sha256.sha256(evenings[1..].map(running_order).join("\n")))
    == "4db32e4034ca66cc64e442036786b29ce2d7b445ae36392c0c8876f504645025"
}

test "the next evening is 1 after Full house or 99" {
  expect evenings.map(evening => evening.next()) == evenings[1..] + [Evening.numbered(1)]
}

test "only the numbers from 1 to 99 name an evening" {
  for number in 1..=99 {
    expect evening_named("{number}").title() == "Evening {number}"
  }

  word = each("", "0", "100", "soon", "-1", "1.5", "7 ", "99999999999999999999")
  expect evening_named(word).title() == "Full house"
}
