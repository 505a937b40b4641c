# Notes

## Open questions
- **With `--every` and `--max-speed`, should rule 10 go by printed lines, or by the track's positions,
  printed or not?** The ticket prints each position that's due with its usual fifth word. But after some
  were left out, it may be out of reach of the previous line, or over 60 seconds after it: a `new` that's
  left out would give a `pair` 700 km from the line before. The ticket doesn't name rule 10, so we keep it,
  and depart from the ticket for just those positions. Such a `pair` is printed as `new`, though its track
  started earlier. Such a `single` is left out as `thinned`, since by rule 1 a `new` needs a pair. So a
  transmitter that then only gives singles has no line until its next pair.

## Rules that must always hold
1. A position only comes from an even and an odd message of one transmitter that were received
   within ten seconds of each other and give the same latitude zone number. The one exception is a
   `single`, with `--max-speed`.
2. A field that needs more than 17 bits is rejected, and is never cut down to fit.
3. A latitude is always from -90 to 90 degrees, and a longitude from -180 to 180.
4. A position is where the transmitter really was, to the precision of its message, provided that it
   moved less than about 5 km between a pair's halves.
5. A message that several receivers heard within the copy window counts once, at its earliest receive
   time, and one heard beyond the window is never dropped as its copy.
6. No message vanishes: it's half of a printed position or a `single`, or the log says why it isn't.
7. A receiver that goes quiet, prints nonsense or dies doesn't stop the feed from the others.
8. However long one decoder floods, memory stops growing, and the other receivers' positions keep coming.
   But a runaway decoder that looks like a recording catching up, with old, rising times that stay within
   its allowance, is waited for. It holds the feed until it has caught up, though memory doesn't grow.
9. A message that's rejected for volume has its reason in the log.
10. With `--max-speed`, every line that isn't `new` is within reach of that transmitter's previous line,
    and at most 60 seconds after it.
11. A track only starts from two pairs that agree and share no message, so one corrupted message never
    starts one far away.
12. A `single` from an undamaged message is the very coordinate that the transmitter encoded, provided
    that its track was true and it kept to the speed.
13. A transmitter's lines are at least `--every` apart, by receive time.
14. A position that `--every` leaves out has its reason in the log.

## Other rules
The owner has settled these:
- The line format in README.md is right, so "exactly 17 bits" means a value from 0 to 131071.
- The encoding is airborne CPR, and the "latitude zone number" is its NL.
- A pair's ten seconds are inclusive, and go by the receive times that the decoders print.
- The wait is two seconds by default. A message counts at the earliest time that came in time.
- A line may have 1 MiB. A longer one is logged without its text.
- A receiver may take as long as it needs to catch up.
- A time that's ahead of this machine's clock by no more than the wait is believed, even if that makes
  other messages late.
- A log that can't be written doesn't stop the feed or change the exit code, though the reasons of
  rules 6 and 9 are then lost.
- Without `--max-speed`, a position that jumps is printed, though a corrupted field can so break rule 4.
  With it, an error that's within reach still can.
- Two pairs that are wrong in the same way, from beyond rule 4's limit, may start a track.
- With `--max-speed`, a message that counts gives at most one line: `pair`, else `new`, else `single`.
  Messages that don't count affect no track or candidate, and one that was a `jump` can still pair.
- A `pair` or `new` position clears the candidate, even if it's `thinned`. Any other position that a pair
  gives replaces it, unless the two pairs share a message.
- Within a metre of the limit of reach, a position may be printed or not.
- Each decoder has to print in order of receive time. A line that's out of order may be `late`, whatever
  the wait is.
- A position that's `thinned` is never printed later, and its halves get no `no_partner` or `superseded`.

The rest:
- Ids are compared exactly, so `4ca2d6` and `4CA2D6` are different transmitters. An id may be any
  word of up to 64 bytes without control characters.
- Blank lines are skipped, but count in line numbers. A last line needs no line ending if its decoder
  exits with 0 and leaves nothing running. What it does leave running is stopped, with a warning, and
  that doesn't change the exit code.
- Each message pairs with the latest one of the other flag, even if that has been paired before. The
  position and its time are the newer half's.
- A rejected pair's log line is the reason for both of its halves. Either may still be used in a
  later pair.
- Two pairs share a message only if they have the same line. A repeat of its content is another message.
- `no_partner` is logged once a message from more than ten seconds later is used, or at the end.
- Messages with the same receive time are taken in order of receiver, and then of line, as long as no
  receiver has 50,000 of them.
- A receiver's first 10,000 messages in a second are the first by receive time, and then by line. One
  that's `too_many` hasn't been used, so it makes no other message late.
- A receiver with 50,000 messages held is neither read nor waited for, until some have been used.
- A receiver with unread output is waited for beyond `--wait`, but only while its times keep rising
  and aren't late. One that's stuck repeating itself is treated as quiet. So is one that has sent
  `too_many` in every second of its receive time, once that has gone on for as long as the wait.
- A line is a copy if another receiver's line with the same id, flag and fields counted within the copy
  window before it, and this receiver hasn't reported that message yet. If several fit, it's a copy of
  the oldest. So the same content from the same receiver is a new message.
- A latitude of exactly 87 degrees has zone number 2. The date line is printed as -180.
- A decoder that ends isn't restarted. Decoders get no input and can't prompt at the terminal, and
  what they print on standard error is passed through.
- SIGINT, SIGTERM and SIGHUP use the messages that have been read, and end the program by that
  signal. After four seconds or a second Ctrl-C, it ends without finishing that, and the last track
  may then be cut short, with no line ending. A closed output pipe ends it with 141.
- However the program ends, the decoders get SIGTERM, and SIGKILL two seconds later.
