// Recognizes the copies of a message that other receivers heard.
//
// A transmitter that stands still sends the same content again and again, but a receiver hears each
// transmission at most once. So a report is a copy of the oldest recent transmission with that
// content that its receiver hasn't yet reported. If there's none, it's a new transmission.
import ./message { Content, Message, Seconds, Time }

// How much later than the earliest copy another may be received.
const copy_window: Seconds = 10

// The recent transmissions that have one content.
data Repeats {
  // Their earliest receive times, oldest first.
  times: Deque<Time> = Deque(),
  // How many of them each receiver has reported, which are always the oldest.
  reported: Map<Size, Size> = Map(),
}

pub type Duplicates {
  repeats: Map<Content, Repeats> = Map(),
  // Every recent transmission, oldest first.
  recent: Deque<(Time, Content)> = Deque(),
}

pub fn Duplicates.new() -> Duplicates { Duplicates {} }

// Returns the earliest receive time if the message is a copy, or none if it's new. Messages have to
// be added in order of receive time.
pub fn Duplicates.add(edit self, heard: Message) -> Time? {
  @expire(heard.time)

  edit repeats = @repeats.get_or_insert(heard.content, Repeats {})
  edit reported = repeats.reported.get_or_insert(heard.origin.receiver, 0)
  earliest = repeats.times.get(reported)
  reported += 1
  if earliest is some(time) { return time }

  repeats.times.push_back(heard.time)
  @recent.push_back((heard.time, heard.content))
  none
}

fn Duplicates.expire(edit self, now: Time) {
  while @recent.first() is some((time, content)) and now - time > copy_window {
    edit repeats = @repeats.get(content) else panic("every recent transmission has its repeats")
    repeats.forget_oldest()
    if repeats.times.is_empty() { _ = @repeats.swap_remove(content) }
    _ = @recent.pop_front()
  }
}

fn Repeats.forget_oldest(edit self) {
  _ = @times.pop_front()
  for _, edit count in @reported {
    if count > 0 { count -= 1 }
  }
}
