// Writes programs whose structure is known, and compares whole handouts with a slow model that
// never reads the code.
import tasks
import ./filling { Rejected }

type Region = a | b
type Step = open | close | statement | decoy | blank | callout | toggle(Region)

data Written {
  source: Text,
  shown: Text?,       // This is none for a control line.
  inside: List<Int>,  // These are the blocks that it's in, each named by its first line.
  frame_of: Int?,
  regions: List<Region>,
  has_callout: Bool,
}

data Writer {
  is_python: Bool,
  lines: List<Written> = [],
  blocks: List<Int> = [],
  regions: List<Region> = [],
  used: List<Region> = [],
}

fn Writer.add(edit self, code: Str, mark: Str = "", frame_of: Int? = none) {
  indent = "  ".repeat(@blocks.count(block => block != frame_of))
  shown = if code.is_empty() { "" } else { indent + code }
  comment = if @is_python { " # " } else { " // " }
  @lines.push(Written {
    source: if mark.is_empty() { shown } else { indent + code + comment + mark },
    shown: if code.is_empty() and not mark.is_empty() { none } else { shown },
    inside: @blocks,
    frame_of,
    regions: if code.is_empty() and not mark.is_empty() { [] } else { @regions },
    has_callout: mark.contains("callout"),
  })
}

fn Writer.take_step(edit self, step: Step) {
  at = @lines.size
  statement = if @is_python { "f{at}()" } else { "f{at}();" }
  match step {
    :open => {
      @blocks.push(at)
      @add(if @is_python { "def f{at}():" } else { "void f{at}() \{" }, frame_of: at)
      @take_step(:statement)
    }
    :close => if @blocks.last() is some(block) {
      if @is_python { @add(statement) } else { @add("}", frame_of: block) }
      _ = @blocks.pop()
    }
    :statement => @add(statement)
    :decoy => @add(`s = "\" } # // @@end(a) /* @@callout(x) */";`)
    :blank => {
      // A statement follows, so that it's plain which block the blank line is in.
      @add("")
      @add(statement)
    }
    :callout => @add(statement, "@@callout(c{at})")
    :toggle(region) => if @regions.has(region) {
      @add(statement, "@@end({region.name})")
      @regions.retain(other => other != region)
    } else {
      @add("", "@@begin({region.name})")
      @regions.push(region)
      @used.push_unique(region)
      @add(statement)
    }
  }
}

fn write_program(steps: [Step], is_python: Bool) -> Writer {
  var writer = Writer { is_python }
  for step in steps { writer.take_step(step) }
  while not writer.blocks.is_empty() { writer.take_step(:close) }
  for region in copy writer.regions { writer.take_step(:toggle(region)) }
  writer
}

fn shown_lines(lines: [Written], regions: [Region], has_context: Bool) -> List<Int> {
  marked = lines.filter(line => line.regions.any(region => regions.has(region)))
  var shown = List<Int>()
  for at, line in lines {
    is_frame =
      has_context and line.frame_of is some(block) and marked.any(other => other.inside.has(block))
    if is_frame or line.regions.any(region => regions.has(region)) { shown.push(at) }
  }

  shown
}

// Returns the rows without the padding before their numbers, and the names of the callouts.
fn expected_rows(lines: [Written], shown: [Int]) -> (List<Text>, List<Text>) {
  depths = shown.filter_map(at => {
    text = try lines[at].shown
    if text.is_empty() { none } else { text.size - text.trim_start().size }
  })

  indent = " ".repeat(depths.min() else 0)
  var rows = List<Text>(), names = List<Text>(), next = 0
  for at in copy shown + [lines.size] {
    gap = lines[next..at]
    is_between = next > 0 and at < lines.size
    if is_between and gap.all(line => line.shown is none or line.shown == "") {
      for offset, line in gap {
        if line.shown is not none { rows.push("{next + offset + 1} |") }
      }
    } else if gap.any(line => line.shown is not none) {
      stretch = if gap.size == 1 { "line {at}" } else { "lines {next + 1}-{at}" }
      rows.push(": ... {stretch} skipped ...")
    }

    line = lines.get(at) else break
    text = line.shown else panic("a control line was chosen")
    var row = copy "{at + 1} | {text.trim_prefix(indent)}".trim_end()
    if line.has_callout {
      names.push("c{at}")
      row.add("  <-- ({names.size})")
    }

    rows.push(row)
    next = at + 1
  }

  (rows, names)
}

test "an excerpt matches the model" (
  steps: List<Step>,
  is_python: Bool,
  has_context: Bool,
  takes_both: Bool,
) {
  writer = write_program(steps, is_python)
  if writer.used.is_empty() { return }
  regions = if takes_both { writer.used[..] } else { writer.used[..1] }
  (rows, names) = expected_rows(writer.lines, shown_lines(writer.lines, regions, has_context))

  file = if is_python { "a.py" } else { "a.c" }
  word = if has_context { "excerpt" } else { "snippet" }
  handout = "@@{word}({file}, {regions.map(region => region.name).join(", ")})"
    + names.map(name => "\n@@explain({name}) Why.").join("")
  source = writer.lines.map(line => line.source + "\n").join("")
  filled = filling.fill("lab.md", handout, _ => copy source.bytes)

  var expected = rows
  expected.push("```")
  for at in 0..names.size { expected.push("**({at + 1})** Why.") }
  expect filled.lines()[2..].map(line => copy line.trim_start()) == expected
}

// Whatever could begin or end something, in a source file or a handout, with ~ between them.
const fragments: List<Text> = (
  "\n~\n~\r\n~ ~\t~é~x~1~\\~\"~'~'''~f\"~R\"(~)\"~//~/*~*/~*~#~\{~}~(~)~,~;~:~=~@~@@~else~case ~do~"
    + "\n#if 0\n~\n#if A\n~\n#else\n~\n#endif\n~@@begin(r)~@@end(r)~@@callout(c)~/*@@begin(r)*/~"
    + "/*@@end(r)*/~`~```~<!--~-->~- ~> ~@@explain(c)~@@ref(c)~@@line(c)~\n@@excerpt(a.c)\n"
).split('~').map(fragment => copy fragment)

fn jumble(picks: [u8]) -> Text {
  picks.map(pick => fragments[Int(pick) % fragments.size]).join("")
}

fn fill_or_refuse(handout: Str, source: Str) {
  tasks.isolated(limits: tasks.Limits { cpu: :total(1s), memory: 1 << 28 }, () => {
    _ = filling.fill("lab.md", handout, _ => copy source.bytes) catch Rejected(_) { "" }
  })
}

test "a jumbled source is shown or refused, with no crash or hang" (picks: List<u8>) {
  fill_or_refuse("@@excerpt(a.c)\n@@excerpt(a.py)", jumble(picks))
  fill_or_refuse("@@excerpt(a.c, r)\n@@excerpt(a.py, r)", jumble(picks))
}

test "a jumbled handout is filled or refused, with no crash or hang" (picks: List<u8>) {
  fill_or_refuse(jumble(picks), "a; // @@callout(c)")
}
