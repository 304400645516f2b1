import unicode

// Makes a text safe for a terminal. `printf.replace_control_chars` would differ from a table, which
// leaves out three invisible direction marks.
internal fn as_in_table(text: Str) -> Text {
  if not text.chars.any(c => c.is_unsafe_to_print()) { return text }
  unicode.format_table([[text]], []).trim_suffix("\n")
}
