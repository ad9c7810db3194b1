# Reviews

## 2027-01-07, of commit 2b6bece

### What I tried
- About 2,400 random traces against a model of my own, from files and from pipes fed in pieces. They
  mixed damage, nested records, repeats, fatal records, stretches, every option that chooses records,
  and decoders that hold their answers. Lines, counts and exit codes all matched.
- Files that were cut short, replaced, grown or linked, a terminal as the trace, the program piped
  into itself, closed, full and non-blocking streams, and suspending it for longer than the timeout.
- Decoders that stop, flood, leave helpers or come back after a minute, odd text, and the edges of the
  options and of the longest answer.
- All 65,536 ids, the largest payloads, 500 MB of zeros and 500,000 headers with no payload. Each took
  under 3 seconds.

### Bugs, worst first
**1. Reading slowly through `2>&1 | less` can cost a sound decoder all of its text.**
- Input: radio `define` records for ids 0 to 1,499 at time 0, each with the payload `abc`, and then
  1,000 radio events at time 1. Run `--only radio --radio 'python3 debug.py' --from 1 TRACE 2>&1` into
  a reader that takes 4 KiB every 12 seconds, eight times, and then the rest. debug.py has its debug
  prints on standard error, as README.md asks:

      import sys
      input(); print("ready", flush=True)
      for line in sys.stdin:
          print("debug: handling", line.strip(), "and some more words about it", file=sys.stderr)
          print(line.split()[0], "ok fine", flush=True)

- Right answer: 1,000 lines of text and exit code 0, as it gives with `2>/dev/null` and the same
  reader. NOTES.md says that time spent waiting for the output's reader doesn't count toward a
  decoder's timeout.
- What it did: it reported `gave no answer in 10s` four times, and exited with 1. All 1,000 events and
  548 definitions were marked `FAILED: the decoder couldn't be restored: given definition 61, it gave
  no answer in 10s`, though nothing is wrong with that definition. On a like trace, a single pause only
  cost a restart, and without `--from` there was no timeout.

**2. The text of a source's last record can be cut with no warning at all.**
- Input: one radio event, and a decoder whose text has a newline in it:
  `read h; echo ready; while read o k i p; do echo "$o ok link down"; sleep 0.1; echo "cause 17"; done`.
- Right answer: the line `link down`, and a report of the unexpected line on standard error. NOTES.md
  says that such text "is cut there, and only standard error tells".
- What it did: it printed `link down`, exited with 0, and reported nothing about `cause 17`. A Python
  decoder that flushes each line, with no sleep, got its report in 96 runs of 100, and none in 4.

**3. An intact record is skipped after a kind of damage that rule 2 doesn't except.** It's rare, and
may only need a change of words.
- Input: a radio event with the payload `16730`, whose checksum ends in `B5 7C`. It loses those two
  bytes, and two intact events follow.
- Right answer: both intact events are decoded, by rule 2. Its exceptions, and README.md's, only have a
  lost last byte of `B5`.
- What it did: it decoded the damaged record, and printed `SKIPPED 26 bytes` for the next one.

### For the owner to decide
These follow README.md or NOTES.md, or can't be helped in this format, but could hurt. I saw each.
- **One fatal definition undoes most of the gain of `--no-repeats`.** On a trace like the ticket's,
  choosing one second took 0.3 seconds. With one of its 1,500 definitions crashing the decoder, it took
  85 seconds, with 1,200 deaths and 600 markers. If it hung, that would be over three hours at the
  default timeout. The ticket's words would leave those copies out. It's NOTES.md's open question.
- **With clocks that differ, a damaged record inside the window can go unmarked.** Radio's clock was at
  100 seconds, and control's at 0. The last radio event was damaged, between two control records.
  `--from 100 --to 101` printed no marker and exited with 0. Only the closing count showed it.
- **Losing whole records leaves no marker.** Nor does losing the bytes from early in one header to the
  same place in a later one, if they began alike. If a `define` is lost so, later events rest on the old
  one, and the exit code is 0. README.md's list of damage that passes the checksums doesn't have this.
- **A record inside a damaged one's payload takes effect.** An old radio `define`, quoted in a control
  event that lost its last byte, replaced the real one. The `SKIPPED` markers were the only warning.
