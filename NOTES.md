# Notes

## Rules that must always hold
1. Every byte of my trace is in exactly one accepted record or one skipped range, and each of those
   has one line or is counted once as left out. A record that I chose gets its own decoder's text for
   that very record, or a marker. Any other is left out, unless it's a listed source's `define` or
   `undefine` that gets a marker. An event that I didn't choose never reaches a decoder.
2. Damage costs me only the records that it touched: a record that fails its checksums is never
   decoded, an intact one after it is never skipped, and no text follows it without a marker in
   between. The exceptions are listed in README.md, under "Damage that passes the checksums". Those
   can give me wrong text with no marker, cost an intact record, or let a quoted one take effect. The
   format can't change to catch them, since old traces must still decode.
3. Entries come out in the trace's order, whichever decoder is quickest.
4. A chosen record is decoded with the definitions in force at its place in the whole trace, however
   much was left out. A restarted decoder gets those that were in force where it resumes, and no older
   or later ones, before it gets anything else.
5. A repeat is a `define` with the very payload, byte for byte, of its source's definition in force for
   that id. Only `--no-repeats` leaves it out. It then isn't chosen and never reaches a decoder, and the
   earlier `define` stands for it, with its own offset and place in a replay.
6. A decoder that crashes, hangs or talks nonsense can't stop the run, or spoil another's entries.
7. If a decoder fails before it answers the record at fault, what that record costs me in restarts
   doesn't grow with the number of good records around it. If it always fails so on the same records,
   I get the same lines whether it flushes after each answer or only before it waits.
8. Past the first 8, a decoder that fails on every event costs me only one more fatal event each time
   the trace doubles in length.
9. After a burst of fatal events, I lose no more good events than the burst was long. A burst lasts
   until an event is answered, so a fatal event just after a stretch is part of the burst before it,
   and so is that stretch.
10. Memory doesn't grow with what's left out, and the text that waits for a stalled decoder stays within
    a fixed size, however long the stall.
11. Time that a decoder spends waiting for another, or for me to read either output, doesn't count
    toward its timeout. So it never costs a sound decoder its text.
12. Once a file is seen to have changed, none of its new bytes is decoded, and the exit code is 2.

## Other rules that a user would notice
Reading the trace:
- Neighboring skipped bytes are one range, whose reason is that of its first byte. It's printed when
  the next record is found, or the trace ends.
- A record with good checksums and an unknown source or kind is skipped as damage.
- A record whose payload is another's 16-byte header is taken to have lost its own, and is skipped
  as a "bad payload checksum", if that other record is intact and none starts right after the first.
  On a live trace, its line waits for the bytes that tell.
- On a live trace, a record that lost part of its payload holds up the output until as many bytes
  have arrived as its header promised.
- If reading fails partway, the bytes before that are handled as if the trace ended there. But the run
  hasn't finished the trace, so it writes no count of what was left out.
- A file that grows is read up to the size that it had at the start. To follow one, pipe it from
  `tail -c +1 -f`.

Choosing records:
- `--only` may name a source twice. Names are in lower case, with no spaces around the commas.
- The count of what was left out is written even if the options ask for everything, as `--from 0` does.
- A `LEFT OUT` marker is only printed along with the line after it, also on a live trace.
- A repeat is left out even while its decoder is given up on. If it brings the next try, that waits
  for a record to send, so several repeats with no such record between them bring just one.

Decoders that fail:
- A decoder is only started when it has a record to try, so a wrong command goes unnoticed until then.
- A restart that loses no record leaves no marker, and doesn't change the exit code. Nor does a
  decoder that exits badly after the trace's end, or has to be killed because it outstays the timeout.
- A failure counts against a record even if the decoder was only holding its answer, since nothing
  shows that it was. So that record is marked if it then fails once alone.
- A failure while no answer is due counts against no record. If the process had only answered `hello`
  or a replayed definition, it's a failed start, and the last of those is blamed.
- A definition that's marked because no decoder could be started or restored is still in force. It
  stays so even if it fails every replay, and the markers then name it.
- While a decoder is given up on, its events get the marker for failed starts even within a stretch.
  The rest of the stretch comes once the decoder may be tried again.
- An answer that's followed by a stray line keeps its text and gets no marker. So text with a newline
  in it is cut there, and only standard error tells.
- A decoder isn't killed for a stray line that comes after its input was closed. The first is reported
  when it ends, and then a bad exit is too. Last bytes with no newline aren't a line, and get no report.
- A decoder that hangs or writes a stray line while it's made to wait is only dealt with once the wait
  is over. One that exits is reported at once, but isn't restarted until then.

Writing the two outputs:
- In a decoder's text, a tab becomes a space, and other control characters and invalid UTF-8 become
  U+FFFD.
- A decoder's prints are passed on byte for byte, so one with no newline runs into what's written next.
  If standard error can't be written, they're dropped, and the run goes on.
- The whole run waits while a death's report does, for the reader of standard error.
- A signal ends the run at once, along with the decoders. Entries and decoders' prints that weren't
  written yet are lost.
