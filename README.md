# Even-Odd Position Fuser
Runs a decoder for each of your radio receivers, merges what they print, drops the copies that more
than one of them heard, and decodes even/odd pairs into one feed of positions. The encoding is
airborne Compact Position Reporting (CPR), as in ADS-B.

## Running it
`stet build` writes the program to tmp/main. Give it one shell command for each receiver:

    tmp/main 'echo 40621D odd 74158 50194 1457996400; echo 40621D even 93000 51372 1457996402.3' \
             'echo 40621D even 93000 51372 1457996402.1'

**A decoder prints** lines of `ID even|odd LATITUDE LONGITUDE TIME`. The id has at most 64 bytes,
the two fields are decimal numbers from 0 to 131071, and the time is in Unix seconds, with up to nine
decimal places. It should flush each line, which `stdbuf -oL` makes most programs do.

Each decoder has to print in order of receive time. A line that's out of order may be `late`, and raising
`--wait` doesn't help. Sort a recording first, as in `'LC_ALL=C sort -s -n -k5,5 recording'`.

**Standard output** has the tracks, as lines of `TIME ID LATITUDE LONGITUDE`, in order of time. The
lines with one id are that transmitter's track. The example prints:

    1457996402.1 40621D 52.257202 3.919373

**Standard error** has the log, where `from` is the receiver's number and then its line's:

    info: message dropped reason="duplicate" from="1:2" id="40621D" received="1457996402.3" earliest="1457996402.1"

| Reason | Meaning |
|-|-|
| `duplicate` | Another receiver heard it first, within the copy window |
| `no_partner` | The other half didn't come within ten seconds, or before the end |
| `superseded` | A newer message with the same flag came before the other half did |
| `different_zones` | The pair's halves give different latitude zone numbers |
| `latitude_out_of_range` | The pair gives a latitude beyond a pole |
| `jump` | With `--max-speed`, the pair's position is out of reach of the track. Or the message has no partner, and is out of reach by itself |
| `unconfirmed` | With `--max-speed`, there's no track, and the pair's position doesn't start one |
| `thinned` | With `--every`, the position was left out. The log names its message, and its `partner` if it came from a pair |
| `late` | Messages with later receive times had already been used |
| `future_time` | Its time is ahead of this machine's clock by more than the wait |
| `too_many` | Its receiver already had 10,000 messages in that whole second of receive time. Duplicates count toward that, but bad lines and `late` or `future_time` messages don't |
| `latitude_over_17_bits`, `longitude_over_17_bits` | The field is above 131071 |
| `cut_off` | The decoder failed or was stopped partway through the line |
| `too_long` | The line has more than 1 MiB, counting its line ending |
| `not_utf8`, `not_five_words`, `bad_id`, `bad_flag`, `latitude_not_a_number`, `longitude_not_a_number`, `bad_time` | The line isn't in the format above |

**`--wait DURATION`** is how long a message is held in case a quiet receiver heard an earlier one,
and is `2s` by default. Raise it if you see `future_time`, or `late` from a decoder that prints in order:
it has to cover the decoders' delays and the differences between their clocks. To replay sorted
recordings, use a long one such as `1h`. A receiver that's catching up is waited for however long it
takes. So is a runaway decoder that looks like one, by printing old, rising times with no more than
10,000 to the second: it holds the feed until it has caught up.

**`--copy-window DURATION`** is how much later than the copy that counted another may be received,
inclusive. It's `500ms` by default, and takes `0s` to `10s`. Raise it if the receivers' clocks disagree
by more, or their decoders print whole seconds. Too short a window counts a message twice. Too long a
one drops a still transmitter's repeats, since they look like copies of one that a receiver missed.
Pairs have ten seconds either way.

It runs until every decoder has ended, or until Ctrl-C. It exits with 0, with 1 if a decoder failed,
with 2 for a wrong command line, or with 3 if the tracks couldn't be written.

## Following tracks
**`--max-speed SPEED`** refuses positions that a transmitter couldn't have reached, and locates messages
that have no partner. SPEED is in whole metres a second, from 1 to 1000. Use 400 for aircraft.

A transmitter's *track* is then its last position that was printed or `thinned`, and its *candidate* is one
position that a pair gave but that was refused. Each lasts 60 seconds of receive time, inclusive. A position
is *within reach* of an earlier one if they're at most 500 metres apart, plus SPEED times the seconds
between them, along a great circle on a sphere of radius 6,371 km.

A message gives at most one line, whose fifth word is the first of these that applies:

| Word | Meaning |
|-|-|
| `pair` | Its pair gives a position within reach of the track |
| `new` | Its pair gives a position within reach of the candidate, and shares no message with the candidate's pair. The track starts here, replacing any old one |
| `single` | The message alone gives a position within reach of the track. Of the places that have its flag and fields, that's the nearest in latitude, and then in longitude |

A rejected pair is logged even if its newer half is then printed as a `single`. Neither a `single` nor a
message that was a `jump` is later logged as `no_partner` or `superseded`.

It has limits:
- A track starts a few messages later, at the fourth at best, since it takes two pairs.
- An error within reach goes unnoticed. Reach grows in a gap, to 24.5 km after a minute at a speed of 400.
- Too low a speed loses good positions.
- Two pairs that are wrong in the same way start a track in the wrong place. That can happen to a
  transmitter that moves over 5 km between the halves of its pairs.

## Thinning the feed
**`--every DURATION`** leaves out a position that comes less than DURATION after its transmitter's last
printed line, by receive time. It takes `0s` to `30s`, and is `0s` by default, which leaves nothing out. For a
map or a logbook, use `10s`. A position that's left out is never printed, and is logged instead:

    info: position dropped reason="thinned" from="1:3" id="a" received="4" partner="1:2"

Messages count, pair and are rejected as they are without the option. With `--max-speed`, a position that's
left out still moves its track, so jumps are refused just as strictly.

A `pair` or a `single` is still always within reach of the line before it, and at most 60 seconds after it.
But a track can get further than that from its last line, by restarting, by many small steps or over a gap.
A `pair` that's due is then printed as `new`, and a `single` is `thinned` too, so the transmitter may have no
line until its next pair. Every other line has its usual fifth word.

## What's proved
`stet prove` checks all of these, so the gate does too. Parsing and decoding are proved never to
crash. The other proofs are about runs that don't.

Most rules are proved of one step of the program, such as pairing or thinning. Three things that they
all rely on are only tested:
- That the steps get the options from the command line, and remember what they've seen for the whole run.
- That each position is passed on to be printed just once, and unchanged except by thinning.
- That a line of output or of the log shows the right time, id, coordinates and words.

**Fields and positions**
- An accepted field is the whole number that the line had, and fits in 17 bits. An accepted id has at
  most 64 bytes. No line can crash the parser. That good lines are accepted, with the right id, flag and
  time, is only tested.
- Every position but a `single` comes from an even and an odd message of one transmitter, received
  within ten seconds of each other, that give the same zone number. The table of zone numbers is only
  tested, against the standard's formula.
- When two messages pair and give the same zone number, they give a position, unless one of their
  latitudes is beyond a pole. Without `--max-speed`, it's never refused.
- A decoded latitude is from -90 to 90, and a longitude from -180 to 180. No pair or single message
  can make decoding break that or crash.
- A pair's position is the very coordinate that the transmitter encoded in the newer half, to the
  nearest millionth of a degree, provided that it moved less than about 5 km between the halves. CPR can't
  detect a larger move or a corrupted field, which may give a wrong position.

**Tracks, with `--max-speed`**

These describe the lines without `--every`, which may then leave some out or print a `pair` as `new`.
Here and for thinning, the measurement of reach is only tested, against a second formula.
- Every line that isn't `new` is within reach of that transmitter's previous line, and at most 60
  seconds after it.
- A `new` line's pair is within reach of another pair of that transmitter, from at most 60 seconds before,
  and the two share no message. All four messages counted.
- A `single` from an undamaged message is the very coordinate that the transmitter encoded, provided that
  it was less than half a zone from its track in latitude and in longitude. That the longest reach, 60.5 km,
  is always less than that is only tested.
- A message that counts gives at most one line. It does give one if, by itself, it's within reach of a
  previous line that's at most 60 seconds old. One that doesn't count changes no track or candidate.
- When a message counts, no track or candidate from more than 70 seconds before it is still kept.

**Thinning, with `--every`**
- Any two lines of a transmitter are at least DURATION apart.
- Every `pair` and `single` is within reach of that transmitter's previous printed line, and at most 60
  seconds after it.
- A position is left out exactly when it comes too soon, or is a `single` that's out of reach of that line
  or over 60 seconds after it. It's then reported as `thinned`, with its message and any partner.
- Nothing else changes, except that a `pair` which is that far from the previous line, or that long after
  it, is printed as `new`. It's still within reach of its track, but needn't have a second pair of its own.
- No line from more than 70 seconds before the latest position is still kept.

**Counting once, at the earliest time**

The *merge* is the step that holds the decoders' messages, to put them in order of receive time.
- It lets the earliest message go first. It only does so once a wait has run out, or once every running
  decoder has either printed a later time or has 50,000 messages held. How long that wait lasts, and the
  number 50,000, are only tested.
- It asks for a decoder to be read exactly while fewer than 50,000 of its messages are held, whatever
  times it or the others print.
- However long the program is held up, it checks the decoders for output again before it ends a wait.
- Each message that leaves the merge is judged once, in the order it left, by the rules below.
- A message from before one that's been used is rejected as `late`, and changes nothing. So "earliest"
  means the earliest copy that came in time.
- One that's in time is rejected as `too_many` exactly when its receiver has had 10,000 let through in
  that whole second, and it changes nothing either. So no more than that ever count, for any receiver
  and second. The number 10,000 is only tested.
- Any other message that leaves the merge is dropped as a `duplicate` exactly when the same content
  counted within the copy window before it, and its receiver hasn't reported that transmission yet. The
  time that's given as `earliest` is that of the copy that counted. Only a copy that counted is ever
  half of a position.
- A message that counts pairs with the latest one of the other flag, if that's within ten seconds,
  and is the newer half of at most one position.

**No message vanishes**
- A line is parsed or logged, unless it's blank. Cutting a decoder's output into lines is only tested.
- By the end of a run, even after a signal, every message that was parsed has been passed on to be printed,
  as half of a position or as a `single`, or to be logged with a reason. That holds unless the tracks couldn't
  be written, or the program is killed first, as it is four seconds after a signal. A log that can't be
  written isn't noticed.
- Each position that's passed on is printed once, in order, and each reason gets one line in the log.
  Nothing else writes to standard output while the decoders run.

## What's only tested
- Which messages are rejected as `future_time`, and so never reach the merge.
- Which reason an unpaired message or a refused pair gets. Duplicates, partners and the reasons for
  unpaired messages are compared with a slow model on generated traffic, with times down to a nanosecond.
- Which pair is the candidate, that one which agrees with it does start a track, and which are logged as
  `jump` or `unconfirmed`. Every outcome with `--max-speed` is compared with a slow model of tracks,
  and every outcome with `--every` with one of thinning.
- Reading the decoders and cutting their output into lines, the merge's waits, signals, exit codes and
  the text that's printed. These run on a simulated machine, where three decoders also print with
  generated delays for a transmitter that moves or stands still, and with real processes in test/run.sh.
- That a receiver which is quiet, prints nonsense or late messages, repeats itself in a loop, floods or
  dies doesn't stop the others. The exception is a runaway decoder that looks like a recording
  catching up.
- That a receiver which is catching up is waited for. REVIEWS.md has two cases in which it isn't.
- That a decoder is left unread when the merge asks, and that a line of over 1 MiB is skipped.
- That memory stops growing in a flood. It takes the limits above, and that a half is forgotten after ten
  seconds, which isn't proved. Measured by hand, it levels off at 20 MB for a decoder that's stuck on
  one line, and at about 70 MB for one that fills every second with different 64-byte ids. With
  `--max-speed`, that's about 110 MB if each id leaves a candidate. With `--every 30s` alone, it's about
  80 MB if each id gives a line.
- The whole program, on 500 moving transmitters and three receivers, in test/traffic.py. An hour of
  that traffic is five million messages, which took about 10 seconds and 13 MB, with or without
  `--max-speed`. `--every 10s` takes about 40% longer, since it logs most of the positions. The script also
  flips a bit in one line of 1,000. Over that hour, the worst position with `--max-speed 400` was 1.3 km off.
