// Reads what the command printed.

// Returns the lines that come before the first section.
pub fn opening_of(output: Str) -> Str { output.cut_text("\n\n").0 }

// Leaves out the places and links below each item.
pub fn outline_of(output: Str) -> Text {
  output.lines().filter(line => not line.starts_with("    ")).join("\n")
}

// Returns the lines below a heading, without their indentation.
pub fn section_of(output: Str, heading: Str) -> List<Text> {
  (_, some(rest)) = output.cut_text("\n{heading}") else return []
  rest.cut_text("\n\n").0.lines()[1..].map(line => "{line.trim()}")
}

pub data Stopped { test: Text, place: Text }

pub fn stopped_in(output: Str) -> List<Stopped> {
  lines = section_of(output, "Stopped running")
  lines.chunks(3).map(entry => Stopped { test: entry[0], place: entry[1] })
}

// Returns each entry of the section on missing results, with its link.
pub fn missing_in(output: Str) -> List<Text> {
  section_of(output, "Missing results").chunks(2).map(entry => entry.join(" at "))
}

// These are two of the entries that `missing_in` may return, for run 1.
pub fn untold(artifact: Str) -> Text { "{artifact}: can't tell which job made the report at run/1" }
pub fn unreported(job: Str, id: Int) -> Text { "{job}: no new report was uploaded at job/{id}" }
