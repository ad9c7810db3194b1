// What became of a record that was queued for a decoder.
pub type Outcome =
  | answered    // With `ok` or `error`.
  | fatal       // It failed twice.
  | untried     // It's an event in a stretch.
  | no_process  // Three starts in a row had failed.
  | repeat      // It's a `define` that was left out, since the one in force stands for it.
