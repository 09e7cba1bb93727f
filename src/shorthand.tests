// Helpers that let a test write a small program on one line.

// Turns each "; " into a line break.
pub fn expand(lines: Str) -> Text { lines.replace("; ", "\n") }
