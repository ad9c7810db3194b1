# traceweave

A base station prototype writes one binary trace, with records from its radio, scheduler and control
software. Each of those three *sources* has its own decoder, which is a command that turns records
into text. traceweave sends each record to its source's decoder, and prints all of their text in the
trace's order. It runs on Linux.

A record is either an *event*, or it gives or withdraws a *definition* that later events rely on. If a
decoder crashes or hangs, traceweave restarts it and *replays* the definitions that were in force. If
the trace is damaged, it finds the next good record and goes on. Wherever bytes were skipped or a
record couldn't be decoded, the output has a *marker*.

## Decoding a trace
These commands build the program, write a short, damaged trace and decode it with a sample decoder.
Run them in this folder. They need Stet and Python 3.

    stet build
    python3 demo/make_trace.py > tmp/trace
    decoder='python3 demo/decoder.py'
    tmp/main --radio "$decoder" --scheduler "$decoder" --control "$decoder" tmp/trace

The last command prints this on standard output:

```
  0+48                0.000100 radio     define 1   cell %d hears %d dBm
  48+51               0.000180 scheduler define 1   phone %d gets %d blocks
  99+44               0.000260 control   define 4   phone %d attached
  143+26              1.000020 control   event 4    phone 17 attached
  169+26              1.000500 radio     event 1    cell 2 hears -71 dBm
! 195+22          SKIPPED 22 bytes: bad payload checksum
  217+27              1.002000 scheduler event 1    phone 17 gets 12 blocks
! 244+24              1.002500 radio     event 1    FAILED: the decoder exited with code 70
  268+26              1.003500 radio     event 1    cell 2 hears -74 dBm
! 294+25              1.004000 control   event 9    FAILED: no such definition
```

It also reports each death of a decoder on standard error:

```
traceweave: the radio decoder exited with code 70
traceweave: the radio decoder exited with code 70
```

Each line of the output starts with the bytes that it covers, as OFFSET+SIZE. A record's line then has
its time in seconds, its source, its kind, its definition's id and its text. Only markers start with
`!`. Here the record at offset 244 killed the radio decoder twice, so it was marked. The restarted
decoder still knew definition 1, and decoded the next event.

To decode a trace of your own, give each source's decoder as a line for `/bin/sh`. Name the trace as
the last argument, or send it to standard input. From a pipe, it's decoded as it arrives. A decoder may
take 10 seconds over one answer, and `--timeout 30s` changes that.

| Exit code | Meaning |
|-|-|
| 0 | The whole trace was read, and no marker was printed |
| 1 | The whole trace was read, and a marker was printed |
| 2 | An option is wrong, or the trace couldn't be read to its end |
| 3 | The output couldn't be written, or its reader went away |

## Decoding part of a trace
These options work alone or together.

| Option | It chooses |
|-|-|
| `--from TIME`, `--to TIME` | Records in this window, with both ends. TIME is seconds, with up to six decimals |
| `--only radio,control` | Records from these sources. Only they need a command, and no other's is started |
| `--no-repeats` | All but the definitions that only repeat themselves |

This command decodes the same trace's radio records, from 1.003 seconds on:

    tmp/main --only radio --radio "$decoder" --from 1.003 tmp/trace

It prints this on standard output:

```
! 0+268           LEFT OUT 7 records and 1 skipped range
  268+26              1.003500 radio     event 1    cell 2 hears -74 dBm
```

Once the trace is finished, standard error ends with a count of everything that was left out:

```
traceweave: left out 8 records and 1 skipped range
```

Clocks differ and restart, so each record is judged by its own time, and the whole trace is read.
- A listed source's `define` or `undefine` outside the window is still tried and takes effect, but is
  only printed if it fails. Any other record that isn't chosen is left out, and isn't sent.
- A *repeat* is a `define` whose payload is, byte for byte, that of the last one with its source and
  id, whatever their times and any damage between them. In A, B, A nothing is a repeat. With
  `--no-repeats` it's left out and isn't sent, inside the window or not, even if the earlier one had no
  line or was answered with `error`. That one stands for it, and keeps its offset and place in a replay.
- A `define` is only a repeat while the earlier one is in force. After an `undefine`, or if the earlier
  one was marked for killing its decoder, it's tried as usual, since later events need it.
- A skipped range is left out if the records on its two sides, of any source, are both earlier than
  `--from` or both later than `--to`. The trace's start counts as 0, and its end as later than any time.
- Damage that's left out may have cost a definition. So if there's any just before a line, one
  `LEFT OUT` marker covers all the bytes back to the previous line. None comes after the last line.

## The trace format
A trace is a series of records. Numbers are little-endian, and CRC-32 is zlib's.

| Offset | Bytes | Field |
|-|-|-|
| 0 | 2 | `B5 7C` |
| 2 | 1 | Source: 1 radio, 2 scheduler, 3 control |
| 3 | 1 | Kind: 1 event, 2 define, 3 undefine |
| 4 | 2 | Definition id |
| 6 | 2 | Payload size, N |
| 8 | 8 | Time in microseconds |
| 16 | 4 | CRC-32 of the 16 bytes above |
| 20 | N | Payload, which only the decoder understands |
| 20 + N | 4 | CRC-32 of the payload |

Each source has its own ids. A definition is in force from its `define` until the next `define` or
`undefine` of that id. Where no intact record starts, traceweave skips one byte and looks again.

## Writing a decoder
A decoder reads lines on standard input, and answers each with one line, in order. It has to flush
its output before it waits for more input. If it holds its answers until then, the timeout has to cover
all of its work between two flushes. demo/decoder.py is a whole decoder.

| It reads | It answers |
|-|-|
| `hello`, once | `ready` |
| `OFFSET KIND ID PAYLOAD`, such as `169 event 1 02b9` | `OFFSET ok TEXT` or `OFFSET error TEXT` |

PAYLOAD is in hex, or is `-` if it's empty. TEXT may be left out, and a line may have up to 1 MiB
with its newline. Debug prints belong on standard error, and TEXT mustn't have a newline in it.

A decoder's standard error is a pipe, and its prints are passed on as they come, in order and ahead of
any report of its end. If 256 KiB of them are waiting for a slow reader, it's held until they've all
been taken, and that time doesn't count toward its timeout. Printing is no answer, so one that only
prints is still timed out, though that takes as much longer as the reader slows it down.

A restarted decoder gets its definitions as ordinary `define` lines, in the trace's order. It gets no
earlier events, and no definitions that were replaced or withdrawn. So keep no other state, and look
up one definition from another only when decoding an event. A `define` replaces the old definition
even if you answer it with `error`.

## When a decoder fails
An `error` answer just marks that record. A decoder that exits, takes too long or writes any other
line is killed, along with every process that it started, and restarted. Each of those is a *death*.

**A record that kills its decoder twice is marked.** After a death, the unanswered records are sent
again one at a time, since the decoder may have been holding their answers. A record is *fatal* once two
processes have died while its answer was the next one due. It's then marked, and decoding resumes after
it at full speed. So a fatal record costs two deaths, or three if the decoder was holding answers. A
fatal definition isn't in force, so it isn't replayed, and its id is undefined from there on.

**A decoder that can't be started is given up on for a minute.** A *failed start* is a process that dies
before it's sent a record, while it's starting or being given its replay. After three in a row, that
source's records are marked without being sent. The decoder is tried again a minute later, or sooner if
the trace replaces, withdraws or repeats the definition that couldn't be replayed, even with
`--no-repeats`. To tell which definition that is, the second and third processes are given theirs one
at a time.

That minute leaves out the time that the run waits on another source's failed starts, with reading
paused. So three decoders that never get ready cost nine timeouts, however far apart their sources
appear. On a pipe, only three starts of each other source are left out of any one minute, so the next
try always comes.

**A decoder that fails on every event is tried less and less often.** Once 8 of a source's events in a
row have been fatal, its next 8 are marked `not tried, since the decoder keeps failing`, and cost no
start or timeout. The event after that *stretch* is tried. If it's fatal too, the next stretch is 16,
then 32, and so on. An event that's answered, with `ok` or `error`, puts both numbers back to 8. Events
that are left out or marked for failed starts don't count. Nor do `define` and `undefine` records, which
are tried even within a stretch. A *burst* is a run of events from one fatal event to another, with
none answered in between.

## Limits
The owner has accepted these limits.

### Damage that's found
- Text after a skipped range may rest on a definition that the lost bytes replaced or withdrew, since
  only accepted records change the definitions. The range's marker is the only warning.
- If the sources' clocks differ, damage inside the window of `--from` and `--to` can go unmarked. It's
  judged by the records on its two sides, whose clock may put them outside. Then only the final count
  shows it.

### Damage that passes the checksums
These kinds of damage are decoded as if they were intact, with no marker:
- A header and a later record's payload of the same size, if all the bytes between them are lost.
- A payload of 4 bytes that's overwritten with `FF` along with its checksum, as in erased flash.
- A record that loses its last bytes, if the next record starts with the same ones, such as `B5` or
  `B5 7C`. It takes those, and that intact record is skipped.
- The start of one header and the rest of a later one that began alike, if all between them is lost.
- A record that loses a payload of 16 bytes and its checksum, if the next record is damaged after its
  header. That header is taken for the payload.

Losing whole records leaves no marker either. If a `define` is lost with no marker, later events rest
on the old one.

A record that's quoted in a payload is normally just data, but it takes effect if the outer record is
damaged, or if that payload is just a header and the bytes after it complete that record and start no
other. The outer one is skipped, even if it's intact, and that marker is the only warning.

### A file that changes during a run
Reading fails if the trace's file is seen to have changed. Newly read bytes are only used if the last
4 KiB read before them (or all, if fewer) are still as they were. If they aren't, or the file shrinks
before its end is read, the earlier bytes get their lines, standard error says that it `changed while
it was being read`, and the exit code is 2. This covers a file on standard input. Appending, renaming
and deleting are harmless.

Not every change shows. One that leaves those 4 KiB as they were goes unnoticed, as when the old
and new traces agree there, so new events can still be decoded with old definitions. Nor is a file
checked if it comes through a pipe, or once its last byte has been read.

### Failures that are costly
- Good events in a stretch lose their text, so stretches can swallow every good event of a regular
  trace. With 8 fatal events and then 8 good ones, over and over, no good one is decoded.
- Each fatal definition costs its own deaths and a marker every time that it's given, even within a
  stretch or with `--no-repeats`.
- The three starts come with no pause. So a decoder that's missing for 50 ms can lose a whole file,
  which may be finished long before the next try is due.
- A fatal definition that arrives while its decoder is given up on comes into force, and then fails
  every replay. That blocks its whole source until the trace withdraws it or gives a sound one.
- The limit of three deaths for a record only covers a decoder that fails before it answers that record.
  A stray line or a crash that comes after the answer is blamed on the next request, if one has been
  sent. So a definition that does this can cost each later record two deaths and its text. If its
  stray line comes with its answer, it costs four deaths, and counts as one that can't be replayed.
- Text that ends in a newline makes such a stray line. In an event it costs a restart each time, and in
  a definition it can cost its whole source.
- A decoder is sent up to 8,192 records ahead of its answers, and after a crash that doesn't come again,
  those all go one at a time. That took 0.1 to 0.5 seconds with local decoders. With a round trip of
  10 ms, one such crash cost 84 seconds.

### Decoders' commands
- A crash at the end of a shell pipeline, such as `tee requests.log | decoder`, can be taken for a hang.
  It then costs a whole timeout, and its marker says that the decoder gave no answer.
- A decoder doesn't get the caller's other open files. So `--radio 'decoder 2>&3' 3>log` can't start,
  and nor can a script that's given as `<(…)`.

## What's proved
`stet prove` checks these rules for every trace, whatever the decoders do.

**Every byte is accounted for.** The bytes that are read are divided into records and skipped ranges,
with no gap or overlap, however they arrive. A file's new bytes are only used if the 4 KiB before them
read back the same, and otherwise the trace ends there.

**Only damage is skipped.** Each accepted record has the layout and the checksums above, and its fields
are those in the trace. It's found as soon as the bytes that have arrived show that it's next. No such
record starts inside a skipped range, except one that passes only by taking the next intact record's
header for its payload.

**The output is complete and in order.** Each record and skipped range has one line, in the trace's
order, or else is counted once as left out. The run doesn't finish before that, unless writing fails.
No text follows a skipped range without a marker in between, and each `LEFT OUT` marker has the place,
the size and the counts that are described above.

**The options leave out just what they should.** An event that isn't chosen never reaches a decoder.
Each chosen record is queued for its own source's decoder, and so is each `define` and `undefine` of a
listed source. `--no-repeats` leaves out all the repeats and nothing else, and never changes the payload
that's in force for an id. Without it, nothing is taken for a repeat.

**A record's text is its own.** Each request has the form shown above, and text only comes from an
answer that has that record's offset. The answer that's due is accepted, if it's in time and not too
long. After a stray line, nothing more from that process is used.

**A restarted decoder gets the right definitions first.** They're exactly those in force where it
resumes, once each and in the trace's order. Only when it has answered them all does it get the records
from that point on, with none left out but repeats and the events in a stretch.

**A record is only marked for a cause.** It's marked as fatal at the second death while its answer was
due next, and not before. At one of those two, no other record was unanswered. Otherwise, only its own
`error` answer, three failed starts in a row or a stretch can mark it. A process that dies having been
sent no more than its replay is a failed start. If a source is left given up on because of a
definition, the last process had been sent that one.

**The cost of failures is bounded.** A source's fatal records cost at most three times their number in
deaths, counting those at which one of them was unanswered, and not failed starts. Stretches follow the
rule above, so with no event answered, it takes at least 16 events for 9 to be fatal, 32 for 10, and so
on. After a burst, no more events go untried than the burst had.

The proofs have three gaps:
- They don't say that a run ends.
- They only cover damage that the checksums show, and not the kinds that are listed under "Limits".
- They stop at the processes. They cover the lines that are made for a decoder, and the lines and deaths
  that are reported from it. A kill for taking too long is a death like any other, so it isn't proved
  that the record or definition in a marker was really at fault.

## What's only tested
`stet test --scripts` runs the tests. Nothing but tests covers these jobs:
- The program runs the right command for each source, carries bytes to and from it, cuts its output
  into lines, times it out, kills it and tries it again a minute later.
- It passes on a decoder's prints, and a slow reader of them costs the decoder no timeout.
- It tells a file from a pipe, finds where standard input starts in its file, and notices that a file
  has shrunk.
- It makes progress, so a live trace's lines come promptly and every run ends.
- Reading pauses for a slow decoder. A decoder that's ahead is made to wait, with no timeout and no
  change to the lines. Only the count of its text that's held is proved.
- The right one of the definitions that were sent is blamed for a failed replay, full speed resumes
  after a fatal record, and the lines don't depend on when a decoder flushes.
- The options are read and passed on correctly, and the lines' format, the markers' reasons, the final
  count and the exit code are right.

The program checks as it runs that a process is only started when one is needed, and only writes or
dies while it's running.

The tests in src/ use generated traces and crashes, and run the whole program on a simulated machine
that kills and stalls decoders. The scripts in test/ use real processes and signals, and compare
300,000 records, with damage and dying decoders, against a model in Python: whole, in parts and
without their repeats. Both kinds of test have decoders that write each answer at once, and ones that
hold their answers.

## Speed and memory
With trivial decoders in C, 6 million records (240 MB) took about 3 seconds and under 15 MB of
memory. Reading pauses 1 MiB ahead of the output, so memory doesn't grow with the trace's length. It
does hold the definitions in force, which take about six times their size during a replay.

Choosing one second of 6 million records took about 0.7 seconds, and also under 15 MB.

A ten-minute trace of 1.5 million records gave its 1,500 definitions again every second. With decoders
that take 0.1 ms a record, choosing one second took 30 seconds, or 0.3 with `--no-repeats`. That option
holds a second copy of the listed sources' definitions.

**Each decoder is made to wait once 8 MiB of its text is held** for earlier lines. The wait doesn't
count toward its timeout, and changes no line. With the answers that were on their way, that comes to
under 10 MiB, or 14 MiB if they're invalid UTF-8, and at most two decoders can be ahead.
While one decoder was stalled, 43,000 texts of 20 KB took 19 MB of memory, and answers of 1 MiB took
under 80 MB.
