// Writes programs whose structure is known, and compares whole handouts with a slow model that
// never reads the code.
import tasks
import ./filling { Rejected }
import ./programs { PlainLine, Step }

type Region = a | b

// Where a line's marks go. Python has only one kind of comment, which stands in for the others.
type Style =
  | above
  | above_in_block
  | above_in_long_block
  | after
  | after_in_block
  | before
  | in_words

data Marking { style: Style, begins: Region?, ends: Region?, has_callout: Bool }

data Program {
  steps: List<Step>,
  markings: List<Marking?>,  // These are used for the lines in turn, over and over.
  is_python: Bool,
  has_tabs: Bool,
  is_from_windows: Bool,
}

data Written {
  source: Text,
  shown: Text? = none,  // This is none for a control line.
  inside: List<Int> = [],
  frame_of: Int? = none,
  regions: List<Region> = [],
  callout: Text? = none,
}

fn Program.lines(self) -> List<Written> {
  plain = programs.write(@steps, @is_python, if @has_tabs { "\t" } else { "  " })
  var lines = List<Written>(), open = List<Region>()
  for at, line in plain {
    chosen = if @markings.is_empty() { none } else { @markings[at % @markings.size] }
    marking = (if line.kind == :unmarkable { none } else { chosen })
      else Marking { style: :after, begins: none, ends: none, has_callout: false }

    // The last line is in every region, so that each has been begun and is ended.
    is_last = at == plain.size - 1
    begun =
      Region.all.filter(region => (is_last or marking.begins == region) and not open.has(region))
    open.extend(begun)
    ended = open.filter(region => is_last or marking.ends == region)
    var opening = begun.map(region => "@@begin({region.name})")
    if marking.has_callout { opening.push("@@callout(c{at})") }
    closing = ended.map(region => "@@end({region.name})")

    (above, source, shown, below) = @with_marks(line, marking.style, opening, closing)
    lines.extend(above.map(text => Written { source: text }))
    lines.push(Written {
      source,
      shown,
      inside: line.inside,
      frame_of: line.frame_of,
      regions: open,
      callout: if marking.has_callout { "c{at}" } else { none },
    })

    lines.extend(below.map(text => Written { source: text }))
    open.retain(region => not ended.has(region))
  }

  lines
}

// Returns the control lines above a line, its source, how it should be shown, and those below it.
fn Program.with_marks(
  self,
  line: PlainLine,
  style: Style,
  opening: [Text],
  closing: [Text],
) -> (List<Text>, Text, Text, List<Text>) {
  text = line.text
  if opening.is_empty() and closing.is_empty() { return ([], text, text, []) }
  code = text.trim_start()
  indent = text[..text.size - code.size]
  if style is :above | :above_in_block | :above_in_long_block {
    above = @control_lines(line, style, opening).map(control => indent + control)
    below = @control_lines(line, style, closing).map(control => indent + control)
    return (above, text, text, below)
  }

  marks = (copy opening + closing).join(" ")
  slashes = if @is_python { "#" } else { "//" }
  match style {
    _ if line.kind != :code => ([], "{text} {marks}", text, [])
    :in_words => ([], "{text} {slashes} why {marks} é", "{text} {slashes} why é", [])
    :after_in_block if not @is_python => ([], "{text}\t/* {marks} */", text, [])
    :before if not @is_python => ([], "{indent}/*{marks}*/ {code}", text, [])
    else => ([], "{text}  {slashes} {marks}", text, [])
  }
}

fn Program.control_lines(self, line: PlainLine, style: Style, marks: [Text]) -> List<Text> {
  if marks.is_empty() { return [] }
  match style {
    _ if @is_python => marks.map(mark => "# {mark}")
    _ if line.kind == :inside_comment => marks.map(mark => "* {mark}")
    :above_in_block => ["/* {marks.join(" ")} */"]
    :above_in_long_block => ["/**", " * {marks.join(" ")}", "", " */"]
    else => marks.map(mark => "// {mark}")
  }
}

fn Program.contents(self) -> List<u8> {
  lines = @lines().map(line => line.source)
  text = if @is_from_windows { "\u{feff}" + lines.join("\r\n") } else { lines.join("\n") + "\n" }
  copy text.bytes
}

fn shown_lines(lines: [Written], regions: [Region], has_context: Bool) -> List<Int> {
  marked = lines.filter(line => line.regions.any(region => regions.has(region)))
  var shown = List<Int>()
  for at, line in lines {
    is_frame =
      has_context and line.frame_of is some(block) and marked.any(other => other.inside.has(block))
    if is_frame or line.regions.any(region => regions.has(region)) { shown.push(at) }
  }

  shown
}

fn common_indent(texts: [Text]) -> Text {
  var indent = ""
  while ["\t", " "].first_where(blank => texts.all(text => text.starts_with(indent + blank)))
      is some(blank) {
    indent.add(blank)
  }

  indent
}

// Returns the rows without the padding before their numbers, and the names of the callouts.
fn expected_rows(lines: [Written], shown: [Int]) -> (List<Text>, List<Text>) {
  indent = common_indent(shown.filter_map(at => lines[at].shown).filter(text => text != ""))
  var rows = List<Text>(), names = List<Text>(), next = 0
  for at in copy shown + [lines.size] {
    gap = lines[next..at]
    is_between = next > 0 and at < lines.size
    if is_between and gap.all(line => line.shown is none or line.shown == "") {
      for offset, line in gap {
        if line.shown is not none { rows.push("{next + offset + 1} |") }
      }
    } else if gap.any(line => line.shown is not none) {
      stretch = if gap.size == 1 { "line {at}" } else { "lines {next + 1}-{at}" }
      rows.push(": ... {stretch} skipped ...")
    }

    line = lines.get(at) else break
    text = line.shown else panic("a control line was chosen")
    var row = if text == "" { "{at + 1} |" } else { "{at + 1} | {text.trim_prefix(indent)}" }
    if line.callout is some(name) {
      names.push(name)
      row.add("  <-- ({names.size})")
    }

    rows.push(row)
    next = at + 1
  }

  (rows, names)
}

test "an excerpt matches the model" (program: Program, has_context: Bool, takes_both: Bool) {
  lines = program.lines()
  regions = if takes_both { Region.all[..] } else { Region.all[..1] }
  (rows, names) = expected_rows(lines, shown_lines(lines, regions, has_context))

  file = if program.is_python { "a.py" } else { "a.c" }
  word = if has_context { "excerpt" } else { "snippet" }
  handout = "@@{word}({file}, {regions.map(region => region.name).join(", ")})"
    + names.map(name => "\n@@explain({name}) Why.").join("")
  filled = filling.fill("lab.md", handout, _ => program.contents())

  var expected = rows
  expected.push("```")
  for at in 0..names.size { expected.push("**({at + 1})** Why.") }
  expect filled.lines()[2..].map(line => copy line.trim_start()) == expected
}

// Whatever could begin or end something, in a source file or a handout, with ~ between them.
const fragments: List<Text> = (
  "\n~\n~\r\n~ ~\t~é~x~1~\\~\"~'~'''~f\"~R\"(~)\"~//~/*~*/~*~#~\{~}~(~)~,~;~:~=~@~@@~else~case ~do~"
    + "\n#if 0\n~\n#if A\n~\n#else\n~\n#endif\n~@@begin(r)~@@end(r)~@@callout(c)~/*@@begin(r)*/~"
    + "/*@@end(r)*/~`~```~<!--~-->~- ~> ~@@explain(c)~@@ref(c)~@@line(c)~\n@@excerpt(a.c)\n"
).split('~').map(fragment => copy fragment)

fn jumble(picks: [u8]) -> Text {
  picks.map(pick => fragments[Int(pick) % fragments.size]).join("")
}

fn fill_or_refuse(handout: Str, source: Str) {
  tasks.isolated(limits: tasks.Limits { cpu: :total(1s), memory: 1 << 28 }, () => {
    _ = filling.fill("lab.md", handout, _ => copy source.bytes) catch Rejected(_) { "" }
  })
}

test "a jumbled source is shown or refused, with no crash or hang" (picks: List<u8>) {
  fill_or_refuse("@@excerpt(a.c)\n@@excerpt(a.py)", jumble(picks))
  fill_or_refuse("@@excerpt(a.c, r)\n@@excerpt(a.py, r)", jumble(picks))
}

test "a jumbled handout is filled or refused, with no crash or hang" (picks: List<u8>) {
  fill_or_refuse(jumble(picks), "a; // @@callout(c)")
}
