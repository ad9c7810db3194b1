# Notes

## Open questions about the spec
- **Is a definition that kills its decoder "in force"?** Replaying it would kill every restart, and
  so lose the rest of that source. We say that it isn't. It's marked as failed, and its id is then
  undefined, so that events aren't decoded with the older definition that it was meant to replace.
- **What if the skipped bytes held a definition?** Nothing in damaged bytes can be trusted, so the
  definitions in force are those of the accepted records. Entries after a skip marker may have been
  decoded with a definition that the base station had replaced.
- **The spec gives no trace format and no decoder protocol.** Both are ours, and README.md has them.

## Rules that must always hold
1. Every byte of my trace is in exactly one accepted record or one reported skipped range.
2. Damage costs me only the records that it touched: a record that fails its checksums is never
   decoded, and an intact one after it is never skipped.
3. Entries come out in the trace's order, whichever decoder is quickest.
4. A restarted decoder gets the definitions that were in force where it resumes, and no older or
   later ones, before it gets anything else.
5. Each accepted record gets one line: its own decoder's text for that very record, or a marker.
6. A decoder that crashes, hangs or talks nonsense can't stop the run, or spoil another's entries.
