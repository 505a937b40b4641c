// Messages for the tests of tracks and of thinning.
import random
import ./fix { Fix }
import ./message { Message, Origin, Seconds, Time }

pub fn pair_at(id: Str, time: Time, line: Size) -> Fix {
  older = message.parse("{id} even 91750 51118 {time}", Origin { receiver: 1, line })
  newer = message.parse("{id} odd 72745 49698 {time}", Origin { receiver: 1, line: line + 1 })
  if not fix.are_halves(older, newer) { panic("they have one id and one time") }
  Fix.decode(older, newer)
}

// Fields on either side of a zone's edge at 10.47 N, then 2 km and 9 km to the north, then far
// away.
const even_fields = ["97649 0", "97670 0", "98063 0", "99418 0", "8738 36482"]
const odd_fields = ["93837 0", "93858 0", "94244 0", "95577 0", "122188 32185"]

// Most gaps are whole seconds, so that they often add up to exactly 10 or 60.
const gaps: [Seconds] = [-1, 0, 0, 0.000000001, 0.3, 1, 1, 1, 1, 2, 2, 5, 10, 20, 30, 60]

// Two transmitters, each of which mostly stays where it was.
pub fn traffic(seed: u64) -> List<Message> {
  var rng = random.new(seed), time: Seconds = 1000, places = [0, 0], messages = List<Message>()
  for line in 1..=300 {
    transmitter = rng.below(4) / 3
    if rng.below(12) == 0 { places[transmitter] = rng.below(5) }
    place = if rng.below(8) == 0 { rng.below(5) } else { places[transmitter] }
    fields = if rng.below(2) == 0 { "even {even_fields[place]}" } else { "odd {odd_fields[place]}" }
    time += gaps[rng.below(gaps.size)]
    origin = Origin { receiver: 1 + rng.below(2), line }
    messages.push(message.parse("id{transmitter} {fields} {time}", origin))
  }

  messages
}
