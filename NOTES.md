# Notes

## Rules that must always hold
1. Every byte of my trace is in exactly one accepted record or one skipped range. Each of those
   either has its own line or is counted once as left out.
2. Damage costs me only the records that it touched: a record that fails its checksums is never
   decoded, and an intact one after it is never skipped. The format stays as it is, since old traces
   must still decode, so there are exceptions:
   - Some damage passes the checksums: a header joined to a later payload of the same size, a payload
     of 4 bytes that's erased to `FF` with its checksum, or a lost payload of 16 bytes that's followed
     by a damaged record's intact header.
   - A record that loses its last bytes is decoded if the next one starts with the same bytes, such as
     `B5` or `B5 7C`. That next one is skipped, though it's intact.
   - Nothing marks the loss of whole records, or of the bytes from early in one header to the same
     place in a later one that began alike. If a `define` is lost so, later events rest on the old one.
   - A whole record inside a damaged one's payload is accepted, and takes effect.
   - An intact record whose payload is a 16-byte header is skipped if the bytes after it complete that
     record, and start no other. The record that it quotes then takes effect, though none was written.
3. Entries come out in the trace's order, whichever decoder is quickest.
4. A restarted decoder gets the definitions that were in force where it resumes, and no older or
   later ones, before it gets anything else.
5. Each record that I chose gets one line: its own decoder's text for that very record, or a marker.
   Any other is left out, unless it's a listed source's `define` or `undefine` that gets a marker.
   With `--no-repeats`, a repeat isn't chosen.
6. A decoder that crashes, hangs or talks nonsense can't stop the run, or spoil another's entries.
7. What one bad record costs me in restarts doesn't grow with the number of good records around it.
   This covers a decoder that fails before it answers the record at fault.
8. With a decoder that always fails on the same records, I get the same lines whether it flushes
   after each answer or only before it waits. This too covers a decoder that fails before it answers
   the record at fault.
9. Past the first 8, a decoder that fails on every event costs me only one more fatal event each time
   the trace doubles in length.
10. After a burst of fatal events, I lose no more good events than the burst was long, and the next
    one is decoded with the definitions in force there. A burst lasts until an event is answered, so
    a fatal event just after a stretch is part of the burst before it, and so is that stretch.
11. However long one decoder stalls, the text that waits for it stays within a fixed size, and no
    other decoder is timed out for it.
12. A chosen record is decoded with the definitions in force at its place in the whole trace, however
    much was left out, and also after a restart. The earlier `define` stands for a repeat that's left
    out, and keeps its own offset and place in a replay.
13. An event that I didn't choose never reaches a decoder.
14. No text follows damage without a marker in between.
15. Memory doesn't grow with what's left out.
16. With `--no-repeats`, a `define` with the very payload of its source's definition in force for that
    id is a repeat. It has no line, never reaches a decoder, and is counted exactly once.
17. A `define` that differs from the last one, by as little as one byte, is never taken for a repeat.
    Without `--no-repeats`, nothing is.
18. Once a file is seen to have changed, none of its new bytes is decoded, and the exit code is 2.
19. How slowly I read either output never costs a sound decoder its text.

## Other rules that a user would notice
- A decoder is only started when it has a record to try, so a wrong command goes unnoticed until then.
- `--only` may name a source twice. Names are in lower case, with no spaces around the commas.
- The count of what was left out is written even if the options ask for everything, as `--from 0` does.
- A `LEFT OUT` marker is only printed along with the line after it, also on a live trace.
- A restart that loses no record leaves no marker, and doesn't change the exit code. Nor does a
  decoder that exits badly after the trace's end, or has to be killed because it outstays the timeout.
- A failure counts against the record whose answer was due next, even if the decoder was holding
  that answer, since nothing shows that it was. So that record is marked if it then fails once alone.
- A failure while no answer is due counts against no record. If the process had only answered `hello`
  or a replayed definition, it's a failed start, and the last of those is blamed.
- A definition that's marked because no decoder could be started or restored is still in force. It
  stays so even if it fails every replay, and the markers then name it.
- A repeat is left out even while its decoder is given up on. If it brings the next try, that waits
  for a record to send, so several repeats with no such record between them bring just one.
- While a decoder is given up on, its events get the marker for failed starts even within a stretch.
  The rest of the stretch comes once the decoder may be tried again.
- An answer that's followed by a stray line keeps its text and gets no marker. So text with a newline
  in it is cut there, and only standard error tells.
- A decoder isn't killed for a stray line that comes after its input was closed. The first is reported
  when it ends, and then a bad exit is too. Last bytes with no newline aren't a line, and get no report.
- Neighboring skipped bytes are one range, whose reason is that of its first byte. It's printed when
  the next record is found, or the trace ends.
- A record with good checksums and an unknown source or kind is skipped as damage.
- A whole record inside another's payload is only data, unless the outer one is damaged. Then it's
  accepted, since nothing tells it from a real one.
- A record whose payload is another's 16-byte header is taken to have lost its own, and is skipped
  as a "bad payload checksum", if that other record is intact and none starts right after the first.
  On a live trace, its line waits for the bytes that tell.
- On a live trace, a record that lost part of its payload holds up the output until as many bytes
  have arrived as its header promised.
- Time that's spent waiting for the output's reader doesn't count toward a decoder's timeout.
- A decoder's prints are passed on byte for byte, so one with no newline runs into what's written next.
  If standard error can't be written, they're dropped, and the run goes on.
- The whole run waits while a death's report does, for the reader of standard error.
- A decoder that hangs or writes a stray line while it's made to wait is only dealt with once the wait
  is over. One that exits is reported at once, but isn't restarted until then.
- In a decoder's text, a tab becomes a space, and other control characters and invalid UTF-8 become
  U+FFFD.
- If reading fails partway, the bytes before that are handled as if the trace ended there. But the run
  hasn't finished the trace, so it writes no count of what was left out.
- A file that grows is read up to the size that it had at the start. To follow one, pipe it from
  `tail -c +1 -f`.
- A signal ends the run at once, along with the decoders. Entries and decoders' prints that weren't
  written yet are lost.
