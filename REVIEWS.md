# Reviews

## 2027-01-07, of 078f988
Tried on the built program:
- 1,500 generated runs (530,000 messages) against a separate model of README.md and NOTES.md, with every
  mix of `--max-speed`, `--every` and `--copy-window`. They had ties, nanosecond edges, damaged fields, the
  poles, the date line and zone boundaries. Every line and reason agreed, except in two runs with a position
  within a metre of the limit of reach, which NOTES.md allows.
- Odd text, numbers of a million digits, the edges of each option, 300 decoders, a decoder that exits while
  it's left unread, the program as its own decoder, closed and non-blocking output, `nohup`, and each signal
  while the log is stalled. None showed a bug.
- Backlogs of up to five million messages beside a second receiver, which showed two bugs.

### Bugs
Both break README.md's "A receiver that's catching up is waited for however long it takes", and NOTES.md's
"A receiver may take as long as it needs to catch up". Both lose the rest of the backlog as `late`, and exit with 0.

**1. A receiver that's catching up is given up on, unless it prints faster than the fuser reads.**

    tmp/main 'for t in $(seq 1000 1099); do
                echo a even 93000 51372 $t; echo a odd 74158 50194 $t.5; sleep 0.05
              done' \
             'echo b even 93000 51372 1100; echo b odd 74158 50194 1101'

- Right: 200 positions and no `late`, as with `--wait 1h`. The first decoder prints in order, gains 20 seconds
  of receive time each second, and is never silent for more than a fortieth of the wait.
- Seen, in three runs of three: 78 positions, and 122 of its 200 messages are `late`, from about two seconds in.
- It needs no `sleep`. A Python script that printed three million old messages flat out, beside a live receiver,
  had about 2.4 million rejected as `late`, in three runs of three. The same lines from `cat` lost none.
- NOTES.md promises the wait for "a receiver with unread output", but the two sentences above have no such
  condition. A user can't see whether a pipe was empty for an instant.

**2. A busy backlog with times in whole seconds is given up on, even though its output is waiting to be read.**

    awk 'BEGIN { for (n = 0; n < 5000000; n++)
      printf "t%d %s %d\n", n % 2500, int(n / 2500) % 2 ? "odd 74158 50194" : "even 93000 51372",
        1700000000 + n / 5000 }' > backlog
    tmp/main 'cat backlog' 'echo b even 93000 51372 1700009000'

- Right: 4,997,500 positions and no `late`, as when the same times have fractions (`%.4f` for the last `%d`).
  README.md allows whole seconds. The lines are in order, no line repeats, and 5,000 a second is half the allowance.
- Seen, in three runs of three: under 900,000 positions, and over 4.1 million messages are `late`.
- It happens at 2,000 messages a second too, but not at 1,000. The backlog has to take longer than the wait to read.

### For the owner to decide
Each of these was seen. They follow from README.md or NOTES.md, but could hurt a user.
- **`--every` can silence a transmitter that's still being followed** (the open question in NOTES.md). With
  `--max-speed 400 --every 30s`, take a `new` at 4 s and then singles at 30, 65, 80, 95, 110, 125 and 140 s.
  The ticket would print those at 65, 95 and 125 s. All seven are `thinned`, and so is every later single
  until a pair comes.
- **A quiet receiver slows the others to 50,000 messages for each wait.** A backlog of three million messages
  took 121 s beside `sleep 200`, and takes about 3 s otherwise. A longer `--wait` lowers that rate further.
- **One wrong time in a replay can cost the rest of that receiver's recording.** With `--wait 1h`, a decoder
  printed one time that was a day ahead and paused for 0.3 s. Its remaining 2,000 good lines were all `late`.
  Without the pause, none was.
- **One corrupted transmission can start a track, if two receivers hear it further apart than the copy window.**
  It then counts as two messages, so rule 11 doesn't cover it. With `--max-speed 400`, one receiver printed
  `a even 91750 51118` at 1 and 2.5 s and `a odd 72745 57890` at 2 s, and another printed that odd message at 3 s.
  That gave a `new` at longitude -16.03 for a transmitter at 3.90.

The owner has already settled these, which behave as described: a corrupted field moves a position without
`--max-speed`, and a log that can't be written still exits with 0.
