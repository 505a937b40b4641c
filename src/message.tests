const origin = Origin { receiver: 1, line: 1 }

test "a line's five words make a message" {
  expect parse(" 40621D\teven  93000 51372 1457996402.25 ", origin) == Message {
    content: Content { transmitter: "40621D", parity: :even, latitude: 93000, longitude: 51372 },
    time: 1457996402.25,
    origin,
  }
}

test "any message reads back as it was printed" (
  parity: Parity,
  latitude: Field,
  longitude: Field,
  time: Time,
) {
  content = Content { transmitter: "a", parity, latitude, longitude }
  expect parse("a {parity.name} {latitude} {longitude} {time}", origin)
    == Message { content, time, origin }
}

test "a field may use all 17 bits" {
  content = parse("a odd 131071 000000 0", origin).content
  expect content.latitude == 131_071 and content.longitude == 0
}

test "a field of more than 17 bits is rejected" {
  long = each("131072", "262143", "4294967296", "18446744073709551616")
  expect parse("a odd {long} 0 0", origin) fails :latitude_over_17_bits
  expect parse("a odd 0 {long} 0", origin) fails :longitude_over_17_bits
}

test "a field has only digits" {
  word = each("-1", "+1", "0x10", "1.0", "1_0")
  expect parse("a odd {word} 0 0", origin) fails :latitude_not_a_number
  expect parse("a odd 0 {word} 0", origin) fails :longitude_not_a_number
}

test "a time is a plain number of seconds, with up to nine decimal places" {
  word = each("-1", "1e3", "1.", ".5", "1.2.3", "1.0000000001", "1457996402000", "noon")
  expect parse("a odd 0 0 {word}", origin) fails :bad_time
}

expect parse("a odd 0 0", origin) fails :not_five_words
expect parse("a odd 0 0 0 0", origin) fails :not_five_words
expect parse("a 1 0 0 0", origin) fails :bad_flag
expect parse("\u{1b}[2J odd 0 0 0", origin) fails :bad_id
expect parse([0xff], origin) fails :not_utf8
