fn pair_at(id: Str, time: Time, line: Size) -> Fix {
  older = message.parse("{id} even 91750 51118 {time}", Origin { receiver: 1, line })
  newer = message.parse("{id} odd 72745 49698 {time}", Origin { receiver: 1, line: line + 1 })
  if not fix.are_halves(older, newer) { panic("they have one id and one time") }
  Fix.decode(older, newer)
}

test "tracks and candidates are forgotten, however many transmitters come and go" {
  var tracks = Tracks.new(400), outcomes = List<Outcome>()
  for second in 0..500 {
    // One transmitter gets a track, and the other only a candidate.
    for at, id in ["a{second}", "a{second}", "b{second}"] {
      found = pair_at(id, Seconds(second), second * 6 + at * 2)
      _ = tracks.add(found.newer, :decoded(found), edit outcomes)
    }

    expect min(second, 60) < tracks.latest.size <= 71
    expect min(second, 60) < tracks.candidates.size <= 71
  }
}
