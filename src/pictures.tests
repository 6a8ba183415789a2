// A helper for testing which lines are shown around a region.
import ./selection
import ./sources { Language }

// Each line of a picture is a flag, a space and a line of code. The flag is > for a line of the
// region, + for one that should be shown around it, and . for one that shouldn't be.
pub fn check(language: Language, picture: Str) {
  lines = picture.lines()
  source = sources.parse(language, lines.map(line => "{line[min(2, line.size)..]}\n").join(""))
  wanted = selection.with_frames(lines.map(line => line.starts_with(">")), source.outline)
  var drawn = List<Text>()
  for at, line in lines {
    flag = if not wanted[at] { "." } else if line.starts_with(">") { ">" } else { "+" }
    drawn.push("{flag}{line[1..]}")
  }

  expect drawn.join("\n") == picture
}
