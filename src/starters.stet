// Makes the students' copy of a source file, which has no marks or solutions. It uses no ports.
import ./source_lines { Leftover, Line, ends_with_backslash, indentation }
import ./sources { Language, Source }

const byte_order_mark = "\u{feff}"

pub fn make(language: Language, contents: [u8]) -> Text {
  claim if succeeds {
    last sources.parse(language, contents) returned source
      and last with_endings(lines, _) returned joined
      and are_starter_lines(lines, source)
      and result == joined
  }

  source = sources.parse(language, contents)
  text = sources.decode(contents)
  with_endings(starter_lines(source, text.lines()), text)
}

// All that a task leaves is a prompt. Any other line that an excerpt can show is where it was.
spec fn are_starter_lines(lines: [Text], source: Source) -> Bool {
  lines.size == source.lines.size == source.in_task.size and every at, line in lines {
    if source.in_task[at] and (at == 0 or not source.in_task[at - 1]) {
      is_indented(
        line,
        if source.language == :python { "# Your code here." } else { "// Your code here." },
      )
    } else if source.in_task[at] {
      line.is_empty()
    } else if source.lines[at].fate is :dropped(_) {
      line.is_empty() or is_indented(line, "\\")
    } else {
      line == source.lines[at].text
    }
  }
}

spec fn is_indented(line: [u8], text: [u8]) -> Bool {
  line.ends_with(text) and every byte in line[..line.size - text.size] { byte is ' ' | '\t' }
}

fn starter_lines(source: Source, originals: [Str]) -> List<Text> {
  claim are_starter_lines(result, source)

  var lines = List<Text>()
  for at, line in source.lines {
    if source.in_task[at] {
      is_first = at == 0 or not source.in_task[at - 1]
      lines.push(if is_first { prompt(source.lines[at..], source.language) } else { "" })
    } else if line.fate is :dropped(leftover) {
      goes_on = needs_backslash(leftover, lines.last() else "")
      lines.push(if goes_on { indented_like(originals[at], "\\") } else { "" })
    } else {
      lines.push(line.text)
    }
  }

  lines
}

// `lines` begin with the task's.
fn prompt(lines: [Line], language: Language) -> Text {
  first = lines.first_where(line => line.has_content()) else panic("no solution is empty")
  indented_like(first.text, match language {
    :c | :cpp => "// Your code here."
    :python => "# Your code here."
  })
}

// An empty line would cut a macro short. `above` is the starter's line above the dropped one.
fn needs_backslash(leftover: Leftover, above: Str) -> Bool {
  match leftover {
    :backslash => true
    // Inside a long comment, the line had no need of its own, but it does once that comment is
    // gone.
    :nothing => ends_with_backslash(above)
    :star => false  // Its comment has words, so that stays and carries the macro on.
  }
}

fn indented_like(model: Str, text: Str) -> Text {
  claim is_indented(result, text)

  "{indentation(model)}{text}"
}

// Gives each line the ending that it has in `original`, where the last may have none.
fn with_endings(lines: [Text], original: Str) -> Text {
  pieces = original.split('\n').list()
  var text = ""
  if original.starts_with(byte_order_mark) { text.add(byte_order_mark) }
  for at, line in lines {
    text.add(line)
    if at + 1 < pieces.size {
      text.add(if pieces[at].ends_with("\r") { "\r\n" } else { "\n" })
    }
  }

  text
}
