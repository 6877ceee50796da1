test "the tone for each pair of moods" {
  tones = Mood.all.map(one => Mood.all.map(other => tone_of(one, other).name).join(" "))

  // The rows and the columns are tender, giddy, wistful and sore.
  expect tones == [
    "heart_to_heart laughter heart_to_heart heart_to_heart",
    "laughter laughter laughter quarrel",
    "heart_to_heart laughter heart_to_heart quarrel",
    "heart_to_heart quarrel quarrel quarrel",
  ]
}
