import ../rules/dj { run }

fn pile_at(evening: Evening, beat: Int) -> List<Request> {
  var night = Night(evening: evening)
  run(edit night, beat)
  waiting(night, Notebook())
}

test "a request arrives on the first beat of its phrase" {
  expect [0, 63, 64, 639, 640].map(beat => pile_at(:full_house, beat).size) == [3, 3, 5, 21, 23]
}

test "in an evening a pair's requests come with the latecomer, and a guest's go when they do" {
  // In evening 2 Lenny comes at 8:00 and Mo at 8:20, and Ray goes at 8:30.
  writers = [79, 80, 119, 120].map(beat => {
    pile_at(:numbered(2), beat).map(request => request.guest.called).join(" ")
  })

  expect writers == [
    "Ray Ray Lenny",
    "Mo Geoff Geoff Mo Ray Ray Lenny",
    "Mo Geoff Geoff Mo Ray Ray Lenny",
    "Mo Geoff Geoff Mo Lenny",
  ]
}
