const nonsense: List<Text> = [
  "-1",
  "0",
  "1",
  "5",
  "9223372036854775807",
  "1e308",
  `"NaN"`,
  `"haul"`,
  "null",
]

// Every way to replace one plain value in this JSON with nonsense.
pub fn damaged_versions(saved: Str) -> List<Text> {
  var versions = List<Text>()
  for start in 1..saved.size {
    if saved[start - 1] != ':' or saved[start] is '{' | '[' { continue }
    var end = start
    while saved[end] is not ',' | '}' { end += 1 }
    for value in nonsense { versions.push("{saved[..start]}{value}{saved[end..]}") }
  }

  versions
}
