// The messages that a decoder prints, one on each line: ID even|odd LATITUDE LONGITUDE TIME
must not panic

// A transmitter's id. The limit bounds a message's size, wherever one is kept.
pub type Id = Text where it.size <= 64

// A latitude or longitude field, which has 17 bits.
pub type Field = Int where 0 <= it < 1 << 17

pub type Seconds = Decimal(9)

// A receive time, in seconds since the start of 1970.
pub type Time = Seconds where it >= 0

// The whole second that a time falls in.
pub fn second_of(time: Time) -> Int {
  claim result * 1_000_000_000 <= time.units < (result + 1) * 1_000_000_000

  time.units / 1_000_000_000
}

pub type Parity = even | odd

// What the transmitter sent, which is the same for every receiver that hears it.
pub data Content { transmitter: Id, parity: Parity, latitude: Field, longitude: Field }

// Where a line came from. Receivers are numbered from 1, and so are each one's lines.
pub data Origin { receiver: Size, line: Size }

pub data Message { content: Content, time: Time, origin: Origin }

// Why a line isn't a message.
pub type Flaw =
  | cut_off
  | too_long
  | not_utf8
  | not_five_words
  | bad_id
  | bad_flag
  | latitude_not_a_number
  | latitude_over_17_bits
  | longitude_not_a_number
  | longitude_over_17_bits
  | bad_time

fn is_number(word: Str) -> Bool {
  not word.is_empty() and word.bytes.all(byte => byte.is_digit())
}

// Returns the value of a decimal number, or none unless it fits in 17 bits.
fn extract_field(digits: Str) -> Field? {
  claim if digits.parse_digits(10) is some(number) and number <= 131_071 {
    result is some(field) and field == number
  } else {
    result is none
  }

  Field.of(try digits.parse_digits(10))
}

fn parse_time(word: Str) -> Time? {
  (whole, fraction) = word.cut('.')
  if not is_number(whole) or not is_number(fraction else "0") { return none }
  Time.of(try Seconds.read(word))
}

pub fn parse(line: [u8], origin: Origin) -> Message {
  // No line can crash the program, however garbled it is.
  claim never panics

  // Each field is the whole number that the line has in its place.
  claim if succeeds {
    line.utf8() is some(whole)
      and whole.words().list() is [_, _, north, east, _]
      and north.parse_digits(10) is some(a)
      and a == result.content.latitude
      and east.parse_digits(10) is some(b)
      and b == result.content.longitude
  }

  text = line.utf8() else fail Flaw.not_utf8
  [id, flag, latitude, longitude, time] = text.words().list() else fail Flaw.not_five_words

  // The id is printed as it is, so it mustn't be able to control a terminal.
  if id.chars.any(char => char.is_unsafe_to_print()) { fail Flaw.bad_id }
  transmitter = Id.of(id) else fail Flaw.bad_id
  parity = Parity.from_name(flag) else fail Flaw.bad_flag
  if not is_number(latitude) { fail Flaw.latitude_not_a_number }
  if not is_number(longitude) { fail Flaw.longitude_not_a_number }

  content = Content {
    transmitter,
    parity,
    latitude: extract_field(latitude) else fail Flaw.latitude_over_17_bits,
    longitude: extract_field(longitude) else fail Flaw.longitude_over_17_bits,
  }

  Message { content, time: parse_time(time) else fail Flaw.bad_time, origin }
}
