# Reviews

## 2027-01-07, of commit 2b6bece

### What I tried
- About 2,400 random traces against a model of my own, from files and from pipes fed in pieces. They
  mixed damage, nested records, repeats, fatal records, stretches, every option that chooses records,
  and decoders that hold their answers. Lines, counts and exit codes all matched.
- Files that were cut short, replaced, grown or linked, a terminal as the trace, the program piped
  into itself, closed, full and non-blocking streams, and suspending it for longer than the timeout.
- Decoders that stop, flood, leave helpers or come back after a minute, odd text, and the edges of the
  options and of the longest answer.
- All 65,536 ids, the largest payloads, 500 MB of zeros and 500,000 headers with no payload. Each took
  under 3 seconds.

### Bugs, worst first
**1. Reading slowly through `2>&1 | less` can cost a sound decoder all of its text.**
- Input: radio `define` records for ids 0 to 1,499 at time 0, each with the payload `abc`, and then
  1,000 radio events at time 1. Run `--only radio --radio 'python3 debug.py' --from 1 TRACE 2>&1` into
  a reader that takes 4 KiB every 12 seconds, eight times, and then the rest. debug.py has its debug
  prints on standard error, as README.md asks:

      import sys
      input(); print("ready", flush=True)
      for line in sys.stdin:
          print("debug: handling", line.strip(), "and some more words about it", file=sys.stderr)
          print(line.split()[0], "ok fine", flush=True)

- Right answer: 1,000 lines of text and exit code 0, as it gives with `2>/dev/null` and the same
  reader. NOTES.md says that time spent waiting for the output's reader doesn't count toward a
  decoder's timeout.
- What it did: it reported `gave no answer in 10s` four times, and exited with 1. All 1,000 events and
  548 definitions were marked `FAILED: the decoder couldn't be restored: given definition 61, it gave
  no answer in 10s`, though nothing is wrong with that definition. On a like trace, a single pause only
  cost a restart, and without `--from` there was no timeout.

**2. The text of a source's last record can be cut with no warning at all.**
- Input: one radio event, and a decoder whose text has a newline in it:
  `read h; echo ready; while read o k i p; do echo "$o ok link down"; sleep 0.1; echo "cause 17"; done`.
- Right answer: the line `link down`, and a report of the unexpected line on standard error. NOTES.md
  says that such text "is cut there, and only standard error tells".
- What it did: it printed `link down`, exited with 0, and reported nothing about `cause 17`. A Python
  decoder that flushes each line, with no sleep, got its report in 96 runs of 100, and none in 4.

**3. An intact record is skipped after a kind of damage that rule 2 doesn't except.** It's rare, and
may only need a change of words.
- Input: a radio event with the payload `16730`, whose checksum ends in `B5 7C`. It loses those two
  bytes, and two intact events follow.
- Right answer: both intact events are decoded, by rule 2. Its exceptions, and README.md's, only have a
  lost last byte of `B5`.
- What it did: it decoded the damaged record, and printed `SKIPPED 26 bytes` for the next one.

### For the owner to decide
These follow README.md or NOTES.md, or can't be helped in this format, but could hurt. I saw each.
- **One fatal definition undoes most of the gain of `--no-repeats`.** On a trace like the ticket's,
  choosing one second took 0.3 seconds. With one of its 1,500 definitions crashing the decoder, it took
  85 seconds, with 1,200 deaths and 600 markers. If it hung, that would be over three hours at the
  default timeout. The ticket's words would leave those copies out. It's NOTES.md's open question.
- **With clocks that differ, a damaged record inside the window can go unmarked.** Radio's clock was at
  100 seconds, and control's at 0. The last radio event was damaged, between two control records.
  `--from 100 --to 101` printed no marker and exited with 0. Only the closing count showed it.
- **Losing whole records leaves no marker.** Nor does losing the bytes from early in one header to the
  same place in a later one, if they began alike. If a `define` is lost so, later events rest on the old
  one, and the exit code is 0. README.md's list of damage that passes the checksums doesn't have this.
- **A record inside a damaged one's payload takes effect.** An old radio `define`, quoted in a control
  event that lost its last byte, replaced the real one. The `SKIPPED` markers were the only warning.

## 2027-01-07, a second review, of commit ab74c8a

The code is the same as above. I looked where that review didn't, and didn't try its bugs again.

### What I tried
- 250 random traces against a model of my own, with answers of 700 KB piling up behind a stalled
  decoder. Meanwhile decoders crashed, hung, died in mid-line, or wrote stray or overlong lines, with
  `--from` and with or without `--no-repeats`. Order, text, which records were marked, counts and exit
  codes all matched.
- A trace from a socket that's reset, /proc, `<(…)`, a standard input that was partly read, and a file
  overwritten in place. Names that aren't UTF-8, and options given twice.
- Ignored and blocked signals, an empty environment, limits on open files and file size, and decoders
  that share a terminal or are shell pipelines.
- 6,000 deaths in one run (7 seconds), a replay of 260 MB (2 seconds), and several decoders that are
  given up on at different times.

### Bugs, worst first
**1. A trace that's overwritten during a run gives wrong text, at times with no warning.**
- Input: a.bin has a radio `define` of id 1 with the payload `old.....`, and 100,000 events of that id
  with `one.....`. b.bin is alike, with `new.....` and `two.....`. Decode a.bin into a reader that
  pauses, as a pager does, with a decoder that prints each event's definition and payload. Run
  `cp b.bin a.bin` during the pause, and then read on.
- Right answer: a.bin's text as it was, or a message and exit code 2, since that trace couldn't be read
  to its end. In neither trace does `old.....` define an event `two.....`.
- What it did: it printed 35,455 events as `old..... one.....`, and 64,545 as `old..... two.....`, with
  no marker and exit code 0, in three runs of three. With payloads of 3 bytes the join fell inside a
  record, so there was one `SKIPPED` marker, and the text after it was just as wrong.

**2. Decoders that never get ready can stall a run again for each MiB of the trace.**
- Input: 18 MB of events, each with a payload of 76 bytes. There are 15,000 of radio, then 7,500 pairs
  of radio and scheduler, and then 50,000 triples of all three. Use the default timeout, and give every
  source this decoder, which forgets to flush:

      import sys
      input(); print("ready")
      for line in sys.stdin: print(line.split()[0], "ok fine")

- Right answer: every record is marked after a round or two of three timeouts for each source, however
  long the trace is. Rule 6 says that a decoder that hangs can't stop the run. The same records with the
  triples first took 30 seconds and 9 timeouts.
- What it did: it took 8 minutes and 48 timeouts, as the sources took turns to be tried again. At that
  rate, README.md's 240 MB would take nearly two hours. With `--timeout 30s`, two such sources are
  enough: 9.5 MB took 811 seconds, against 90 when both began together.

**3. Under `stty tostop`, one debug print costs a sound decoder all of its text.** That setting is off
by default.
- Input: on a terminal, run `stty tostop`. Then decode the demo's trace in the foreground, with
  `--only radio --radio 'echo debug >&2; python3 demo/decoder.py' --to 0.001`.
- Right answer: `debug`, the definition's line and exit code 0, as it gives after `stty -tostop`.
  README.md says that debug prints belong on standard error, and the same command works by itself there.
- What it did: it printed `FAILED: the decoder couldn't be started: it tried to use the terminal`, and
  exited with 1. It also advised "use group: :inherit", which a user can't do.

### For the owner to decide
These follow README.md or NOTES.md, or aren't ruled out by them, but could hurt. I saw each.
- **Stretches can swallow every good event of a regular trace.** With 8 fatal events and 8 good ones,
  50 times over, none of the 400 good ones was decoded. With 7 and 8, all were. Rule 10 counts it all as
  one burst.
- **A decoder that's missing for 50 ms loses a whole file.** The three starts come with no pause, and
  all 300,000 events were marked long before the next try was due.
- **A fatal definition that arrives while its decoder can't be started blocks the source.** The decoder
  came back, but all 1,000 later events of another id were marked `couldn't be restored`. Without the
  outage, only that definition was marked.
- **Text that ends in a newline is costly,** as when a decoder echoes the format `cell %d\n`. One such
  `define` cost all 1,000 later events of another id their text. In events it costs a restart each, with
  no limit: 500 took 14 seconds, against 0.04.
- **One passing crash is slow if a round trip is.** With 10 ms for each, as for a decoder on another
  machine, one crash took 40,001 records from 0.2 seconds to 84. README.md gives 0.1 to 0.5 seconds.
- **A crash at the end of a pipeline is taken for a hang.** With `tee requests.log | decoder`, three
  fatal events took 60 seconds, against 0.01, and their markers said `gave no answer in 10s`.
- **A decoder's command doesn't get the caller's other open files.** So `--radio 'decoder 2>&3' 3>log`
  and a script given as `<(…)` both failed to start. README.md doesn't say so.
- **An intact record that quotes a header can turn into the record that it quotes.** An event held the
  first 16 bytes of an `undefine`, and 8 zero bytes followed it. The event was skipped, and an `undefine`
  that was never written took effect. NOTES.md has this rule, but rule 2 doesn't except it.
