# Reviews

## 2027-01-07, of 078f988
Tried on the built program:
- 1,500 generated runs (530,000 messages) against a separate model of README.md and NOTES.md, with every
  mix of `--max-speed`, `--every` and `--copy-window`. They had ties, nanosecond edges, damaged fields, the
  poles, the date line and zone boundaries. Every line and reason agreed, except in two runs with a position
  within a metre of the limit of reach, which NOTES.md allows.
- Odd text, numbers of a million digits, the edges of each option, 300 decoders, a decoder that exits while
  it's left unread, the program as its own decoder, closed and non-blocking output, `nohup`, and each signal
  while the log is stalled. None showed a bug.
- Backlogs of up to five million messages beside a second receiver, which showed two bugs.

### Bugs
Both break README.md's "A receiver that's catching up is waited for however long it takes", and NOTES.md's
"A receiver may take as long as it needs to catch up". Both lose the rest of the backlog as `late`, and exit with 0.

**1. A receiver that's catching up is given up on, unless it prints faster than the fuser reads.**

    tmp/main 'for t in $(seq 1000 1099); do
                echo a even 93000 51372 $t; echo a odd 74158 50194 $t.5; sleep 0.05
              done' \
             'echo b even 93000 51372 1100; echo b odd 74158 50194 1101'

- Right: 200 positions and no `late`, as with `--wait 1h`. The first decoder prints in order, gains 20 seconds
  of receive time each second, and is never silent for more than a fortieth of the wait.
- Seen, in three runs of three: 78 positions, and 122 of its 200 messages are `late`, from about two seconds in.
- It needs no `sleep`. A Python script that printed three million old messages flat out, beside a live receiver,
  had about 2.4 million rejected as `late`, in three runs of three. The same lines from `cat` lost none.
- NOTES.md promises the wait for "a receiver with unread output", but the two sentences above have no such
  condition. A user can't see whether a pipe was empty for an instant.

**2. A busy backlog with times in whole seconds is given up on, even though its output is waiting to be read.**

    awk 'BEGIN { for (n = 0; n < 5000000; n++)
      printf "t%d %s %d\n", n % 2500, int(n / 2500) % 2 ? "odd 74158 50194" : "even 93000 51372",
        1700000000 + n / 5000 }' > backlog
    tmp/main 'cat backlog' 'echo b even 93000 51372 1700009000'

- Right: 4,997,500 positions and no `late`, as when the same times have fractions (`%.4f` for the last `%d`).
  README.md allows whole seconds. The lines are in order, no line repeats, and 5,000 a second is half the allowance.
- Seen, in three runs of three: under 900,000 positions, and over 4.1 million messages are `late`.
- It happens at 2,000 messages a second too, but not at 1,000. The backlog has to take longer than the wait to read.

### For the owner to decide
Each of these was seen. They follow from README.md or NOTES.md, but could hurt a user.
- **`--every` can silence a transmitter that's still being followed** (the open question in NOTES.md). With
  `--max-speed 400 --every 30s`, take a `new` at 4 s and then singles at 30, 65, 80, 95, 110, 125 and 140 s.
  The ticket would print those at 65, 95 and 125 s. All seven are `thinned`, and so is every later single
  until a pair comes.
- **A quiet receiver slows the others to 50,000 messages for each wait.** A backlog of three million messages
  took 121 s beside `sleep 200`, and takes about 3 s otherwise. A longer `--wait` lowers that rate further.
- **One wrong time in a replay can cost the rest of that receiver's recording.** With `--wait 1h`, a decoder
  printed one time that was a day ahead and paused for 0.3 s. Its remaining 2,000 good lines were all `late`.
  Without the pause, none was.
- **One corrupted transmission can start a track, if two receivers hear it further apart than the copy window.**
  It then counts as two messages, so rule 11 doesn't cover it. With `--max-speed 400`, one receiver printed
  `a even 91750 51118` at 1 and 2.5 s and `a odd 72745 57890` at 2 s, and another printed that odd message at 3 s.
  That gave a `new` at longitude -16.03 for a transmitter at 3.90.

The owner has already settled these, which behave as described: a corrupted field moves a position without
`--max-speed`, and a log that can't be written still exits with 0.

## 2027-01-07, second review, of 2a1dde6
The code is the same as in the review above, and its two bugs are still open. Tried on the built program:
- Every Unicode character in an id, and 49,000 pairs from a separate encoder, at each latitude step around
  every zone boundary, the equator and the poles.
- Decoders that exit, fail or leave processes behind while they're unread or the output is stalled, that are
  stopped and continued, or that use the terminal. A closed, full or non-blocking log.
- Five ways for the program to end, each with five kinds of decoder that ignore SIGTERM, as under `timeout`,
  `setsid` or a pipeline. They got SIGTERM, and SIGKILL two seconds later.
- For speed: sparse traffic after a crowd of 600,000 ids, a line written a byte at a time, and 50 million blank lines.
- Backlogs with bad lines among the good ones, and uneven floods. Only these showed bugs.

### Bugs
**3. Bad lines in a backlog cost the good lines after them, even though those are waiting to be read.**

    awk 'BEGIN { for (n = 0; n < 200000; n++) {
      printf "a %s %d.5\n", n % 2 ? "odd 74158 50194" : "even 93000 51372", 1700000000 + n
      if (n == 100000) for (i = 0; i < 8000; i++) print "no signal, retrying" } }' > backlog
    tmp/main 'cat backlog' 'echo b even 93000 51372 1700900000' 2> log | (sleep 3; wc -l)

- Right: 199,999 positions, 8,000 `not_five_words` and no `late`, as with `--wait 1h`. Every message is in order,
  and README.md says "A receiver that's catching up is waited for however long it takes".
- Seen, in three runs of three: 100,000 positions. All 99,999 messages after the bad lines are `late`, and it
  exits with 0. Without the bad lines, none is lost.
- One bad line can do it: 140,000 zero bytes in place of the 8,000 lines, as a power cut may leave in a recording.
- So can scattered wrong times. With `x even 1 1 0` after every 100th line instead, 81,899 of `a`'s messages were
  `late`. README.md only warns that the line that's out of order may be.
- The `sleep` only makes the backlog outlast the wait. A backlog of four million lines needed none.
- Unlike bugs 1 and 2, the decoder keeps ahead of the fuser, and each good line has a later time than the last.
  NOTES.md's "only while its times keep rising and aren't late" may cover the wrong times, but bad lines have none.

**4. A decoder that floods far beyond its allowance holds the whole feed, if its flood has a lull now and then.**

    timeout 30 tmp/main 2> /dev/null \
      'awk "BEGIN { for (s = 0; ; s++) for (n = 0; n < (s % 10 ? 20000 : 10000); n++)
                      printf \"x odd 0 0 %d.%05d\n\", s, n }"' \
      'echo a even 93000 51372 1700000001; echo a odd 74158 50194 1700000002'

- Right: `a`'s position after about two seconds, as when every second has 20,000. By NOTES.md's rule 8, the other
  receivers' positions keep coming in a flood. Its only exception is for times "that stay within its allowance", or in
  README.md, "no more than 10,000 to the second". This decoder has twice that in nine seconds of ten.
- Seen, in four runs of six: no position until the signal at 30 s, by when there were over nine million `too_many`.
  In the others, it came after 4 and 7.5 s. A flood of 20,000 in every other second held the feed too.
- NOTES.md's line on a receiver that has sent `too_many` "in every second" promises less than rule 8 does.

### For the owner to decide
Each of these was seen, and follows from NOTES.md, but README.md doesn't warn of it.
- **A backlog that's just over the allowance loses far more than its excess.** Of 5,050,000 messages at 10,100 a
  second, beside a second receiver, two million were `late`. With `--wait 1h`, just the 50,000 `too_many` were lost.
- **A recording that's piped in is ignored without a warning.** `cat recording | tmp/main cat` prints no position,
  logs `decoder finished` and exits with 0, since decoders get no input.
