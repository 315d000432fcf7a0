// Small boards for tests, written on one line.

// Lines are separated by slashes. Each drawing gets a mounting hole in a row of its own above the
// rest, so the rows have to be equally long, and `copper` is drawn from below as usual.
pub fn sketch(parts: Str, copper: Str, key: Str, nets: Str = "") -> Text {
  margin = ".".repeat(parts.cut('/').0.size - 1)
  file = "[parts]/@{margin}/{parts}/[copper]/{margin}@/{copper}/[key]/{key}/[nets]/{nets}"
  file.replace("/", "\n")
}
