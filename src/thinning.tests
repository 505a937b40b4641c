import ./fix { Fix }
import ./message { Origin }

fn pair_at(id: Str, time: Time) -> Fix {
  older = message.parse("{id} even 91750 51118 {time}", Origin { receiver: 1, line: 1 })
  newer = message.parse("{id} odd 72745 49698 {time}", Origin { receiver: 1, line: 2 })
  if not fix.are_halves(older, newer) { panic("they have one id and one time") }
  Fix.decode(older, newer)
}

test "lines are forgotten, however many transmitters come and go" {
  speed: Speed? = each(none, 400)
  lifetime = if speed is none { 30 } else { 60 }
  var thinning = Thinning.new(30, speed)
  for second in 0..500 {
    var outcomes: List<Outcome> = [:decoded(pair_at("a{second}", Seconds(second)))]
    thinning.thin(edit outcomes)
    expect min(second, lifetime) < thinning.latest.size <= lifetime + 11
  }
}
