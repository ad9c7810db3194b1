# traceweave

A base station prototype writes one binary trace, with records from its radio, scheduler and control
software. traceweave sends each record to its source's decoder command, and prints their text in the
trace's order. It finds the records again after damage, and restarts a decoder that crashes or hangs,
replaying the definitions that were in force. It runs on Linux.

## Try it

    stet build
    decoder='python3 demo/decoder.py'
    python3 demo/make_trace.py | tmp/main --radio "$decoder" --scheduler "$decoder" --control "$decoder"

```
  0+48                0.000100 radio     define 1   cell %d hears %d dBm
  48+51               0.000180 scheduler define 1   phone %d gets %d blocks
  99+44               0.000260 control   define 4   phone %d attached
  143+26              1.000020 control   event 4    phone 17 attached
  169+26              1.000500 radio     event 1    cell 2 hears -71 dBm
! 195+22          SKIPPED 22 bytes: bad payload checksum
  217+27              1.002000 scheduler event 1    phone 17 gets 12 blocks
! 244+24              1.002500 radio     event 1    FAILED: the decoder exited with code 70
  268+26              1.003500 radio     event 1    cell 2 hears -74 dBm
! 294+25              1.004000 control   event 9    FAILED: no such definition
```

Each line starts with the bytes that it covers, as OFFSET+SIZE, and then has the record's time in
seconds. Only markers start with `!`. Here the radio decoder died at offset 244, and the new one
still knew definition 1. Each death is also reported on standard error.

Each decoder is a line for `/bin/sh`. Name the trace as a last argument, or send it to standard
input. From a pipe, it's decoded as it arrives. `--timeout 30s` changes how long a decoder may take
over one answer, which is 10s by default. If it holds its answers, that has to cover all of its work
between two flushes.

| Exit code | Meaning |
|-|-|
| 0 | The whole trace was read, and no marker was printed |
| 1 | The whole trace was read, and a marker was printed |
| 2 | An option is wrong, or the trace couldn't be read to its end |
| 3 | The output couldn't be written, or its reader went away |

**If the trace's file changes during a run,** reading fails. Newly read bytes are only used if the last
4 KiB read before them (or all, if fewer) are still as they were. If they aren't, or the file shrinks
before its end is read, the earlier bytes get their lines, standard error says that it `changed while
it was being read`, and the exit code is 2. This covers a file on standard input. Appending, renaming
and deleting are harmless.

**Not every change shows.** One that leaves those 4 KiB as they were goes unnoticed, as when the old
and new traces agree there, so new events can still be decoded with old definitions. Nor is a file
checked if it comes through a pipe, or once its last byte has been read.

## Decoding part of a trace
These options work alone or together.

| Option | It chooses |
|-|-|
| `--from TIME`, `--to TIME` | Records in this window, with both ends. TIME is seconds, with up to six decimals |
| `--only radio,control` | Records from these sources. Only they need a command, and no other's is started |
| `--no-repeats` | All but the definitions that only repeat themselves |

    python3 demo/make_trace.py | tmp/main --only radio --radio "$decoder" --from 1.003

```
! 0+268           LEFT OUT 7 records and 1 skipped range
  268+26              1.003500 radio     event 1    cell 2 hears -74 dBm
traceweave: left out 8 records and 1 skipped range
```

Clocks differ and restart, so each record is judged by its own time, and the whole trace is read.
- A listed source's `define` or `undefine` outside the window is still tried and takes effect, but is
  only printed if it fails. Any other record that isn't chosen is left out, and isn't sent.
- A *repeat* is a `define` whose payload is, byte for byte, that of the last one with its source and
  id, whatever their times and any damage between them. In A, B, A nothing is a repeat. With
  `--no-repeats` it's left out and isn't sent, inside the window or not, even if the earlier one had no
  line or was answered with `error`. That one stands for it, and keeps its offset and place in a replay.
- **A `define` is only a repeat while the earlier one is in force.** After an `undefine`, or if the
  earlier one was marked for killing its decoder, it's tried as usual, since later events need it.
  So one that's always fatal costs its deaths and a marker each time it's given.
- A skipped range is left out if the records on its two sides, of any source, are both earlier than
  `--from` or both later than `--to`. The trace's start counts as 0, and its end as later than any time.
- Damage that's left out may have cost a definition. So if there's any just before a line, one
  `LEFT OUT` marker covers all the bytes back to the previous line. None comes after the last line.
- Once the trace is finished, standard error ends with a count of everything that was left out.

## The trace format
A trace is a series of records. Numbers are little-endian, and CRC-32 is zlib's.

| Offset | Bytes | Field |
|-|-|-|
| 0 | 2 | `B5 7C` |
| 2 | 1 | Source: 1 radio, 2 scheduler, 3 control |
| 3 | 1 | Kind: 1 event, 2 define, 3 undefine |
| 4 | 2 | Definition id |
| 6 | 2 | Payload size, N |
| 8 | 8 | Time in microseconds |
| 16 | 4 | CRC-32 of the 16 bytes above |
| 20 | N | Payload, which only the decoder understands |
| 20 + N | 4 | CRC-32 of the payload |

Each source has its own ids. A definition is in force from its `define` until the next `define` or
`undefine` of that id. Where no such record starts, traceweave skips one byte and looks again.

**Take care with text after a skipped range.** Only accepted records change the definitions, so it
may rest on a definition that the lost bytes replaced or withdrew. Its marker is the only warning.

### Damage that passes the checksums
These are decoded as if they were intact, with no marker:
- A header and a later record's payload of the same size, if all the bytes between them are lost.
- A payload of 4 bytes that's overwritten with `FF` along with its checksum, as in erased flash.
- A record that loses its last bytes, if the next record starts with the same ones, such as `B5` or
  `B5 7C`. It takes those, and that intact record is skipped.
- The start of one header and the rest of a later one that began alike, if all between them is lost.
  Nor does losing whole records leave a marker. If a `define` is lost in either way, later events rest
  on the old one.
- A record that loses a payload of 16 bytes and its checksum, if the next record is damaged after its
  header. That header is taken for the payload.

A record that's quoted in a payload is normally just data, but it takes effect if the outer record is
damaged, or if that payload is just a header and the bytes after it complete that record and start no
other. The outer one is skipped, even if it's intact, and that marker is the only warning.

## Writing a decoder
A decoder reads lines on standard input, and answers each with one line, in order. It has to flush
its output before it waits for more input. demo/decoder.py is a whole one.

| It reads | It answers |
|-|-|
| `hello`, once | `ready` |
| `OFFSET KIND ID PAYLOAD`, such as `169 event 1 02b9` | `OFFSET ok TEXT` or `OFFSET error TEXT` |

PAYLOAD is in hex, or is `-` if it's empty. TEXT may be left out, and a line may have up to 1 MiB
with its newline. Debug prints belong on standard error, and TEXT mustn't have a newline in it.

A decoder's standard error is a pipe, and its prints are passed on as they come, in order and ahead of
any report of its end. If 256 KiB of them are waiting for a slow reader, it's held until they've all
been taken, and that time doesn't count toward its timeout. Printing is no answer, so one that only
prints is still timed out, though that takes as much longer as the reader slows it down.

A restarted decoder gets its definitions as ordinary `define` lines, in the trace's order. It gets no
earlier events, and no definitions that were replaced or withdrawn. So keep no other state, and look
up one definition from another only when decoding an event. A `define` replaces the old definition
even if you answer it with `error`.

## When a decoder fails
An `error` answer just marks that record. A decoder that exits, takes too long or writes any other
line is killed, along with every process that it started, and restarted.

- The records that it hadn't answered are sent again one at a time, since it may have been holding
  their answers. A record is marked once two processes have failed while its answer was the next one
  due, and decoding resumes after it at full speed. So a bad record costs two deaths, or three if
  the decoder was holding answers. A definition that's marked this way isn't in force, so it isn't
  replayed, and its id is undefined from there on.
- That limit of three deaths covers a decoder that fails before it answers the record at fault. A
  stray line or a crash that comes after the answer is blamed on the next request, if one has been
  sent. So a definition that does this can cost each later record two deaths and its text. If its
  stray line comes with its answer, it costs four deaths, and counts as one that can't be replayed.
- If three processes in a row fail before they're sent a record, that source's records are marked
  without being sent. It's tried again a minute later, or sooner if the trace replaces, withdraws or
  repeats the definition that couldn't be replayed, even with `--no-repeats`. To tell which that is,
  the second and third are given their definitions one at a time.
- That minute leaves out the time that the run waits on another source's failed starts, with reading
  paused. So three decoders that never get ready cost nine timeouts, however far apart their sources
  appear. On a pipe, only three starts of each other source are left out of any one minute, so the next
  try always comes.
- An event that's marked because it failed twice is *fatal*. Once 8 of a source's events in a row
  have been fatal, its next 8 are marked `not tried, since the decoder keeps failing`, and cost no
  start or timeout. The one after that *stretch* is tried. If it's fatal too, the next stretch is 16,
  then 32, and so on. An event that's answered, with `ok` or `error`, puts both numbers back to 8.
  Definitions, `undefine` records and events that are left out or marked for failed starts don't count.

**Good events in a stretch lose their text.** A `define` or `undefine` is always tried, also within a
stretch, so **each fatal definition still costs its own deaths.** REVIEWS.md has more cases where
these rules are costly, under "For the owner to decide". The owner has accepted those as limits.

## What's proved
These hold for every trace and whatever the decoders do. They don't say that a run ends.
- **Every byte is accounted for.** Each byte that's read is scanned, unless its file is seen to have
  changed. The records and skipped ranges that are found follow each other with no gap or overlap, up
  to the last byte, however they arrive.
- **A file's new bytes are only used if the 4 KiB before them read back the same.** If they don't,
  the trace ends there.
- **Only damage is skipped.** Each accepted record has the layout and the checksums above, and its
  source, kind, id, time and payload are those in the trace. No such record starts inside a skipped
  range, except one that passes only by taking the header of the intact record after it for its
  payload.
- **A record is found as soon as** the bytes that have arrived show that it's next.
- **Each record and skipped range has one line, in the trace's order,** or else is counted once as
  left out, by the rules above. None is lost, repeated or made up. The run only finishes when all have
  been printed or counted, unless writing fails.
- **An event that isn't chosen never reaches a decoder.** Each chosen record is queued for its own
  source's decoder, and so is each `define` and `undefine` of a listed source. So the definitions in
  force are those of the whole trace, also in a replay.
- **`--no-repeats` leaves out all the repeats, and nothing else.** None is sent or has a line, and each
  is counted once. Each id has the payload that it would have if they had all been sent and answered.
  A `define` that differs from the last one is never taken for a repeat, and without the option,
  nothing is.
- **No text follows a skipped range without a marker in between.** A `LEFT OUT` marker comes just where
  the rule above says, with the size and the counts of what was left out since the line before it.
- **A record's text is its own.** Answers are matched to requests in order, and text only comes from a
  line that has that record's offset. The answer that's due is accepted, if it's in time and not too
  long. After a stray line, nothing more from that process is used.
- **A new process gets the whole replay first.** That's exactly the definitions in force where it
  resumes, once each and in the trace's order. Only when it has answered them all does it get the
  records from that point on, with none left out but repeats and the events in a stretch. Each request
  has the form shown above.
- **A record is marked as fatal at its second death, and not before.** A death only counts against a
  record if the process had been sent it and its answer was due next. At one of the two, no other record
  was unanswered. Otherwise, only its own `error` answer, three failed starts in a row or a stretch can
  mark a record.
- **A process that dies having been sent no more than its replay is a failed start.** If a source is
  left given up on because of a definition, the last process had been sent that one.
- **A source's fatal records cost at most three times their number in deaths.** That counts the
  deaths at which one of them was unanswered, and not failed starts.
- **Failed starts aside, just the events in a stretch go untried,** by the rule above, and none is sent
  once its stretch has begun. So with no event answered, it takes at least 16 events for 9 to be fatal,
  32 for 10, and so on. After a burst of fatal events, no more go untried than there were events from
  its first fatal one to its last.

Two gaps run through these:
- **They only cover damage that the checksums show.** The kinds listed above pass them, and nothing
  shows that whole records have been lost.
- **They stop at the processes.** They cover the lines that are made for a decoder, and the lines and
  deaths that are reported from it. A kill for taking too long is a death like any other, so it isn't
  proved that the record or definition in a marker was really at fault.

## What's only tested
- Running the right command for each source, carrying bytes to and from it, cutting its output into
  lines, timeouts, killing it, and trying it again a minute later.
- Passing on a decoder's prints, and that a slow reader of them costs it no timeout.
- Telling a file from a pipe, finding where standard input starts in its file, and noticing that a
  file has shrunk.
- That the run makes progress, so that a live trace's lines come promptly and every run ends, and
  that reading pauses for a slow decoder.
- That a decoder that's ahead is made to wait, with no timeout and no change to the lines. Only the
  count of its text that's held is proved.
- Which of the definitions that were sent is blamed for a failed replay, that full speed resumes
  after a fatal record, and that the lines don't depend on when a decoder flushes.
- How a line is formatted, the reason that a marker gives, reading the options and passing them on,
  writing the final count and the exit codes.

That a process is only started when one is needed, and only writes or dies while it's running, is
checked at run time.

The tests in src/ use generated traces and crashes, and run the whole program on a simulated machine
that kills and stalls decoders. The scripts in test/ use real processes and signals, and compare
300,000 records, with damage and dying decoders, against a model in Python: whole, in parts and
without their repeats. Both kinds of test have decoders that write each answer at once, and ones that
hold their answers.

## Speed and memory
With trivial decoders in C, 6 million records (240 MB) took about 3 seconds and under 15 MB of
memory. Reading pauses 1 MiB ahead of the output, so memory doesn't grow with the trace's length. It
does hold the definitions in force, which take about six times their size during a replay.

Choosing one second of 6 million records took about 0.7 seconds, and also under 15 MB.

A ten-minute trace of 1.5 million records gave its 1,500 definitions again every second. With decoders
that take 0.1 ms a record, choosing one second took 30 seconds, or 0.3 with `--no-repeats`. That option
holds a second copy of the listed sources' definitions.

**Each decoder is made to wait once 8 MiB of its text is held** for earlier lines. The wait doesn't
count toward its timeout, and changes no line. With the answers that were on their way, that comes to
under 10 MiB, or 14 MiB if they're invalid UTF-8, and at most two decoders can be ahead.
While one decoder was stalled, 43,000 texts of 20 KB took 19 MB of memory, and answers of 1 MiB took
under 80 MB.

A decoder is sent up to 8,192 records ahead of its answers. After a crash that doesn't come again,
those all go one at a time, which took 0.1 to 0.5 seconds.
