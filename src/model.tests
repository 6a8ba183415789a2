// Writes programs whose structure is known, and compares whole handouts with a slow model that
// never reads the code.
import tasks
import ./c_tokens
import ./filling { Filled, Rejected }
import ./programs { Define, PlainLine, Step }
import ./selection
import ./sources
import ./starters

type Region = a | b

// Where a line's marks go. Python has only one kind of comment, which stands in for the others.
type Style =
  | above
  | above_in_block
  | above_in_long_block
  | after
  | after_in_block
  | before
  | in_words

data Marking {
  style: Style,
  begins: Region?,
  ends: Region?,
  has_callout: Bool,
  is_solution: Bool,  // Whatever begins here is opened by @@solution.
}

data Program {
  steps: List<Step>,
  markings: List<Marking?>,  // These are used for the lines in turn, over and over.
  is_python: Bool,
  has_tabs: Bool,
  is_from_windows: Bool,
}

data Written {
  source: Text,
  shown: Text? = none,  // This is none for a dropped line.
  inside: List<Int> = [],
  frame_of: Int? = none,
  regions: List<Region> = [],
  callout: Text? = none,
  is_secret: Bool = false,
  define: Define? = none,
}

fn Program.lines(self) -> List<Written> {
  plain = programs.write(@steps, @is_python, if @has_tabs { "\t" } else { "  " })
  var lines = List<Written>(), open = List<Region>(), solutions = List<Region>()
  for at, line in plain {
    chosen = if @markings.is_empty() { none } else { @markings[at % @markings.size] }
    marking = (if line.kind == :unmarkable { none } else { chosen }) else Marking {
      style: :after,
      begins: none,
      ends: none,
      has_callout: false,
      is_solution: false,
    }

    // The last line is in every region, so that each has been begun and is ended.
    is_last = at == plain.size - 1
    begun =
      Region.all.filter(region => (is_last or marking.begins == region) and not open.has(region))
    open.extend(begun)

    // A solution can't begin or end inside a comment, which solutions.tests tries.
    can_split = line.kind != :inside_comment
    word = if marking.is_solution and can_split { "solution" } else { "begin" }
    if word == "solution" { solutions.extend(begun) }
    ended = open
      .filter(region => is_last or marking.ends == region)
      .filter(region => can_split or not solutions.has(region))
    var opening = begun.map(region => "@@{word}({region.name})")
    if marking.has_callout { opening.push("@@callout(c{at})") }
    closing = ended.map(region => "@@end({region.name})")

    (above, source, shown, below) = @with_marks(line, marking.style, opening, closing)
    lines.extend(above.map(text => Written { source: text }))
    lines.push(Written {
      source,
      shown,
      inside: line.inside,
      frame_of: line.frame_of,
      regions: open,
      callout: if marking.has_callout { "c{at}" } else { none },
      is_secret: not solutions.is_empty(),
      define: line.define,
    })

    lines.extend(below.map(text => Written { source: text }))
    open.retain(region => not ended.has(region))
    solutions.retain(region => not ended.has(region))
  }

  lines
}

// Returns the dropped lines above a line, its source, how it should be shown, and those below it.
fn Program.with_marks(
  self,
  line: PlainLine,
  style: Style,
  opening: [Text],
  closing: [Text],
) -> (List<Text>, Text, Text, List<Text>) {
  text = line.text
  if opening.is_empty() and closing.is_empty() { return ([], text, text, []) }
  code = text.trim_start()
  indent = text[..text.size - code.size]
  if style is :above | :above_in_block | :above_in_long_block {
    above = @mark_lines(line, style, opening).map(marks => indent + marks)
    below = @mark_lines(line, style, closing).map(marks => indent + marks)
    return (above, text, text, below)
  }

  marks = (copy opening + closing).join(" ")
  slashes = if @is_python { "#" } else { "//" }
  match style {
    _ if line.kind != :code => ([], "{text} {marks}", text, [])
    :in_words => ([], "{text} {slashes} why {marks} é", "{text} {slashes} why é", [])
    :after_in_block if not @is_python => ([], "{text}\t/* {marks} */", text, [])
    :before if not @is_python => ([], "{indent}/*{marks}*/ {code}", text, [])
    else => ([], "{text}  {slashes} {marks}", text, [])
  }
}

fn Program.mark_lines(self, line: PlainLine, style: Style, marks: [Text]) -> List<Text> {
  if marks.is_empty() { return [] }
  match style {
    _ if @is_python => marks.map(mark => "# {mark}")
    _ if line.kind == :inside_comment => marks.map(mark => "* {mark}")
    :above_in_block => ["/* {marks.join(" ")} */"]
    :above_in_long_block => ["/**", " * {marks.join(" ")}", "", " */"]
    else => marks.map(mark => "// {mark}")
  }
}

fn Program.contents(self) -> List<u8> { copy @as_file(@lines().map(line => line.source)).bytes }

fn Program.as_file(self, lines: [Text]) -> Text {
  if @is_from_windows { "\u{feff}" + lines.join("\r\n") } else { lines.join("\n") + "\n" }
}

// Returns the indexes of each task's first and last lines.
fn tasks_in(lines: [Written]) -> List<(Int, Int)> {
  var found = List<(Int, Int)>(), was_secret = false
  for at, line in lines {
    if line.shown is none { continue }
    if line.is_secret and not was_secret { found.push((at, at)) }
    if line.is_secret { found[found.size - 1].1 = at }
    was_secret = line.is_secret
  }

  found
}

fn Written.is_in(self, regions: [Region]) -> Bool {
  if regions.is_empty() { @shown is not none } else { @regions.any(region => regions.has(region)) }
}

fn shown_lines(lines: [Written], regions: [Region], has_context: Bool) -> List<Int> {
  marked = lines.filter(line => line.is_in(regions))
  var shown = List<Int>()
  for at, line in lines {
    is_frame =
      has_context and line.frame_of is some(block) and marked.any(other => other.inside.has(block))
    if is_frame or line.is_in(regions) { shown.push(at) }
  }

  shown
}

fn with_blank_gaps(lines: [Written], shown: [Int]) -> List<Int> {
  var all = List<Int>()
  for at in shown {
    if all.last() is some(previous)
        and lines[previous + 1..at].all(line => line.shown is none or line.shown == "") {
      for blank in previous + 1..at {
        if lines[blank].shown is not none { all.push(blank) }
      }
    }

    all.push(at)
  }

  all
}

fn common_indent(texts: [Text]) -> Text {
  if texts.is_empty() { return "" }
  var indent = ""
  while ["\t", " "].first_where(blank => texts.all(text => text.starts_with(indent + blank)))
      is some(blank) {
    indent.add(blank)
  }

  indent
}

type File = first | second

// A line of a handout that asks for an excerpt.
data Request {
  file: File,
  regions: List<Region>,
  has_context: Bool,
  margin: Margin,
  is_answer: Bool,
}

table Margin | text: Str {
  plain      | ""
  list       | "  "
  quotation  | "> "
}

data Lab {
  first: Program,
  second: Program,
  requests: List<Request>,
  explains_first: Bool,  // The explanations come before the excerpts.
  is_from_windows: Bool,
}

data ShownCallout { file: File, name: Text, line: Int, request: Int }

fn Lab.program(self, file: File) -> read Program {
  if file == :first { @first } else { @second }
}

fn Lab.name_of(self, file: File) -> Text {
  "{file.name}.{if @program(file).is_python { "py" } else { "c" }}"
}

fn Lab.joined(self, lines: [Text]) -> Text {
  lines.map(line => line + if @is_from_windows { "\r\n" } else { "\n" }).join("")
}

fn Lab.fill(self, handout: [Text]) -> Filled {
  filling.fill("lab.md", @joined(handout), name => {
    @program(if name == @name_of(:first) { :first } else { :second }).contents()
  })
}

// Returns each row as its number, which a notice lacks, and the rest of it.
fn Lab.expected_rows(
  self,
  request_at: Int,
  for_students: Bool,
  edit callouts: List<ShownCallout>,
) -> List<(Text, Text)> {
  request = @requests[request_at]
  lines = @program(request.file).lines()
  chosen = with_blank_gaps(lines, shown_lines(lines, request.regions, request.has_context))
  held_back =
    tasks_in(lines).filter(task => for_students and chosen.any(at => task.0 <= at <= task.1))
  shown = chosen.filter(at => not (for_students and lines[at].is_secret))
  indent = common_indent(shown.filter_map(at => lines[at].shown).filter(text => text != ""))
  var rows = List<(Text, Text)>(), next = 0
  for at in (shown + held_back.map(task => task.0) + [lines.size]).sorted() {
    gap = lines[next..at]
    if gap.any(line => line.shown is not none) {
      stretch = if gap.size == 1 { "line {at}" } else { "lines {next + 1}-{at}" }
      rows.push(("", " : ... {stretch} skipped ..."))
    }

    if held_back.first_where(task => task.0 == at) is some((_, last)) {
      stretch = if last == at { "line {at + 1} is" } else { "lines {at + 1}-{last + 1} are" }
      rows.push(("", " : ... {stretch} yours to write ..."))
      next = last + 1
      continue
    }

    line = lines.get(at) else break
    text = line.shown else panic("a dropped line was chosen")
    var rest = if text == "" { " |" } else { " | {text.trim_prefix(indent)}" }
    if line.callout is some(name) {
      index = callouts.find_where(other => other.file == request.file and other.name == name) else {
        callouts.push(ShownCallout { file: request.file, name, line: at + 1, request: request_at })
        callouts.size - 1
      }

      rest.add("  <-- ({index + 1})")
    }

    rows.push(("{at + 1}", rest))
    next = at + 1
  }

  rows
}

fn padded(rows: [(Text, Text)]) -> List<Text> {
  has_tabs = rows.any(row => row.1.has('\t'))
  var width = 1
  while rows.any(row => row.0.size > width) or (has_tabs and (width + 3) % 8 != 0) { width += 1 }
  rows.map(row => " ".repeat(width - row.0.size) + row.0 + row.1)
}

// A handout has the lines of its excerpts, and a line of prose for each callout and #define.
data Halves { excerpts: List<Text> = [], prose: List<Text> = [] }

data Expected {
  handout: Halves,
  students: Halves,
  instructors: Halves,
  callouts: List<ShownCallout>,
}

fn Lab.in_order(self, halves: Halves) -> List<Text> {
  if @explains_first { halves.prose + halves.excerpts } else { halves.excerpts + halves.prose }
}

fn Lab.expected_block(
  self,
  request_at: Int,
  for_students: Bool,
  edit callouts: List<ShownCallout>,
) -> List<Text> {
  request = @requests[request_at]
  var block: List<Text> = [
    if @program(request.file).is_python { "```python" } else { "```c" },
    @name_of(request.file),
  ]
  block.append(padded(@expected_rows(request_at, for_students, edit callouts)))
  block.push("```")
  block.map(line => "{request.margin.text}{line}")
}

fn as_written(line: Text, is_answer: Bool) -> List<Text> {
  if is_answer { ["@@answer(key)", line, "@@end(key)"] } else { [line] }
}

fn Lab.expected(self) -> Expected {
  var handout = Halves {}, students = Halves {}, instructors = Halves {}
  var callouts = List<ShownCallout>()
  for at, request in @requests {
    if not request.is_answer {
      students.excerpts.append(@expected_block(at, true, edit callouts))
    }
  }

  seen_by_students = callouts.size
  for at, request in @requests {
    word = if request.has_context { "excerpt" } else { "snippet" }
    regions = request.regions.map(region => ", {region.name}").join("")
    directive = "{request.margin.text}@@{word}({@name_of(request.file)}{regions})"
    handout.excerpts.append(as_written(directive, request.is_answer))
    instructors.excerpts.append(@expected_block(at, false, edit callouts))
  }

  for at, callout in callouts {
    full = "{@name_of(callout.file)}, {callout.name}"
    short = if callouts.count(other => other.name == callout.name) == 1 {
      callout.name
    } else {
      full
    }

    explanation = "@@explain({short}) See line @@line({full}), at @@ref({short})."
    handout.prose.append(as_written(explanation, is_answer: at >= seen_by_students))
    instructors.prose.push("**({at + 1})** See line {callout.line}, at ({at + 1}).")
  }

  students.prose = instructors.prose[..seen_by_students]
  for file in File.all {
    for line in @program(file).lines() {
      define = line.define else continue
      sentence = "It's @@value({@name_of(file)}, {define.name}) here."
      handout.prose.append(as_written(sentence, is_answer: line.is_secret))
      instructors.prose.push("It's `{define.value}` here.")
      if not line.is_secret { students.prose.push("It's `{define.value}` here.") }
    }
  }

  Expected { handout, students, instructors, callouts }
}

fn Program.without_solutions(self) -> Program {
  plain = @markings.map(chosen => chosen.map(marking => Marking { ..marking, is_solution: false }))
  Program { ..self, markings: plain }
}

fn Lab.without_secrets(self) -> Lab {
  Lab {
    ..self,
    first: @first.without_solutions(),
    second: @second.without_solutions(),
    requests: @requests.map(request => Request { ..request, is_answer: false }),
  }
}

fn Lab.check(self) {
  expected = @expected()
  expect @fill(@in_order(expected.handout)) == Filled {
    students: @joined(@in_order(expected.students)),
    instructors: @joined(@in_order(expected.instructors)),
  }
}

test "a filled handout matches the model" (lab: Lab) { lab.without_secrets().check() }

test "both editions of a handout with solutions and answers match the model" (lab: Lab) {
  lab.check()
}

test "a starter matches the model" (program: Program) {
  lines = program.lines()
  var expected = lines.map(line => if line.is_secret { "" } else { copy line.shown else "" })
  for (first, _) in tasks_in(lines) {
    code = lines[first..].filter_map(line => line.shown).first_where(text => text != "")
      else panic("a task has code")
    comment = if program.is_python { "#" } else { "//" }
    expected[first] = "{code.trim_suffix(code.trim_start())}{comment} Your code here."
  }

  language = if program.is_python { sources.Language.python } else { :c }
  expect starters.make(language, program.contents()) == program.as_file(expected)
}

test "whichever explanation is left out or repeated, the handout is refused" (
  generated: Lab,
  pick: u8,
) {
  lab = Lab { ..generated.without_secrets(), explains_first: false }
  expected = lab.expected()
  if expected.callouts.is_empty() { return }
  at = Int(pick) % expected.callouts.size
  callout = expected.callouts[at]
  subject = "callout {callout.name} ({lab.name_of(callout.file)}:{callout.line})"
  whole = lab.in_order(expected.handout)
  line = lab.requests.size + at

  expect lab.fill(copy whole[..line] + whole[line + 1..]) fails Rejected { problems }
    and problems == ["lab.md:{callout.request + 1}: {subject} has no @@explain"]
  expect lab.fill(whole + [whole[line]]) fails Rejected { problems }
    and problems == ["lab.md:{whole.size + 1}: {subject} is already explained on line {line + 1}"]
}

test "outside an answer, just the secret values are refused" (program: Program) {
  var handout = "", expected = List<Text>()
  for at, line in program.lines() {
    define = line.define else continue
    handout.add("@@value(a.c, {define.name})\n")
    if not line.is_secret { continue }
    expected.push(
      "lab.md:{handout.count("\n")}: in the students' edition, {define.name} (a.c:{at + 1}) can't"
        + " be quoted: it is in a solution, so put this @@value in an answer"
    )
  }

  if expected.is_empty() { return }
  expect filling.fill("lab.md", handout, _ => program.contents()) fails Rejected { problems }
    and problems == expected
}

// Takes each line in turn as the region, since a wrong edge of a block only shows from that line.
fn check_each_line(steps: [Step], is_python: Bool) {
  lines = programs.write(steps, is_python, "  ")
  code = lines.map(line => line.text).join("\n")
  source = sources.parse(if is_python { :python } else { :c }, code)
  for at, line in lines {
    var selected = List.filled(lines.size, false)
    selected[at] = true
    var expected = lines.map(other => other.frame_of is some(block) and line.inside.has(block))
    expected[at] = true
    expect (code, at, selection.with_frames(selected, source.outline)) == (code, at, expected)
  }
}

test "each line has the blocks that the model gives it" (steps: List<Step>, is_python: Bool) {
  check_each_line(steps, is_python)
}

test "each line of every program of three steps has the blocks that the model gives it" {
  steps = programs.all_steps()
  first = each(steps)
  for second in steps {
    for third in steps {
      check_each_line([first, second, third], is_python: false)
      check_each_line([first, second, third], is_python: true)
    }
  }
}

test "Python's blocks are the same however tabs and spaces reach each column" (
  steps: List<Step>,
  has_tabs: List<Bool>,
) {
  var spaced = "", mixed = ""
  tab = each("\t", "   \t")
  for at, line in programs.write(steps, true, "    ") {
    spaced.add("{line.text}\n")
    text = if has_tabs.get(at) == false { line.text } else { line.text.replace(" ".repeat(8), tab) }
    mixed.add("{text}\n")
  }

  expect sources.parse(:python, mixed).outline == sources.parse(:python, spaced).outline
}

// A long string counts by its first line, since its middle may be skipped.
fn code_tokens(code: Str, is_shown: fn(Int) -> Bool) -> List<Text> {
  c_tokens.scan(code)
    .filter(token => token.kind != :comment and is_shown(token.first_line))
    .map(token => copy token.text.cut('\n').0)
}

test "what's code in the file is code in an excerpt, wherever long comments are" (
  steps: List<Step>,
  comments: List<(Bool, Bool)>,
) {
  var code = ""
  for at, line in programs.write(steps, false, "  ") {
    (before, after) = (if line.kind == :code { comments.get(at) } else { none }) else (false, false)
    if before { code.add("/* one\n two\n */ ") }
    code.add(line.text + if after { " /* three\n four */ /* five\n */\n" } else { "\n" })
  }

  lines = code.lines()
  source = sources.parse(:c, code)
  for at in 0..lines.size {
    wanted = selection.with_frames(List.filled_by(lines.size, line => line == at), source.outline)
    var shown = ""
    for line, text in lines {
      if wanted[line] { shown.add("{text}\n") }
    }

    expected = code_tokens(code, line => wanted[line])
    expect (shown, code_tokens(shown, _ => true)) == (shown, expected)
  }
}

// Whatever could begin or end something, in a source file or a handout, with ~ between them.
const fragments: List<Text> = (
  "\n~\n~\r\n~ ~\t~é~x~1~\\~\"~'~'''~f\"~R\"(~)\"~//~/*~*/~*~#~\{~}~(~)~,~;~:~=~@~@@~else~case ~do~"
    + " if ~ while ~ do ~ else ~ if (x)~"
    + "\n#if 0\n~\n#if A\n~\n#else\n~\n#endif\n~@@begin(r)~@@solution(r)~/*@@solution(r)*/~@@end(r)~@@callout(c)~/*@@begin(r)*/~"
    + "/*@@end(r)*/~`~```~<!--~-->~- ~> ~@@explain(c)~@@ref(c)~@@line(c)~\n@@excerpt(a.c)\n~"
    + "\n@@answer(r)\n~\n@@end(r)\n~\n#define A~define~@@value(a.c, A)~|~\n|-|\n"
).split('~').map(fragment => copy fragment)

fn jumble(picks: [u8]) -> Text {
  picks.map(pick => fragments[Int(pick) % fragments.size]).join("")
}

fn fill_or_refuse(handout: Str, source: Str) {
  tasks.isolated(limits: tasks.Limits { cpu: :total(1s), memory: 1 << 28 }, () => {
    _ = filling.fill("lab.md", handout, _ => copy source.bytes) catch Rejected(_) { return }
  })
}

test "a jumbled source is shown or refused, with no crash or hang" (picks: List<u8>) {
  fill_or_refuse("@@excerpt(a.c)\n@@excerpt(a.py)", jumble(picks))
  fill_or_refuse("@@excerpt(a.c, r)\n@@excerpt(a.py, r)", jumble(picks))
  fill_or_refuse("@@value(a.c, A) @@value(a.py, A)", jumble(picks))
  fill_or_refuse("@@value(a.c, A)", "#define A{jumble(picks)}")
}

test "a jumbled handout is filled or refused, with no crash or hang" (picks: List<u8>) {
  fill_or_refuse(jumble(picks), "a; // @@callout(c)\n#define A '`' | 1")
}

// Pieces of a solution's middle. Each KEY has to be kept from students.
const secret_fragments: List<Text> = (
  "\n~\n~\r\n~ ~KEY~KEY~ \\~\"~'''~R\"(~)\"~//~/*~*/~#~\n#define KEY ~\{~}~;~:~ if (KEY) ~ else ~"
    + "/*@@begin(r)*/~/*@@end(r)*/~\n// @@callout(c)\n"
).split('~').map(fragment => copy fragment)

test "whatever is in and around a solution, it's refused or none of it gets out" (
  before: List<u8>,
  inside: List<u8>,
  after: List<u8>,
) {
  [above, middle, below] = [before, inside, after].map(picks => {
    picks.first_items(6).map(pick => secret_fragments[Int(pick) % secret_fragments.size]).join("")
  }) else panic("there are three")

  (file, comment) = each(("a.c", "//"), ("a.py", "#"))
  secret = "{comment} @@solution(s)\nKEY {middle}\n{comment} @@end(s)\n"
  code = "{above.replace("KEY", "x")}\n{secret}{below.replace("KEY", "x")}"
  language = sources.language_of(file) else panic("it's a source")

  // The marks may have landed in a string, and then there's no solution.
  source = sources.parse(language, code) catch _ { return }
  if not source.regions.has("s") { return }

  starter = starters.make(language, code)
  expect not starter.contains("KEY") and starter.count("\n") == code.count("\n")
  for regions in ["", ", s", ", r"] {
    handout = "@@excerpt({file}{regions})"
    both = filling.fill("lab.md", handout, _ => copy code.bytes) catch Rejected(_) { continue }
    expect not both.students.contains("KEY")
  }

  expect filling.fill("lab.md", "@@value({file}, KEY)", _ => copy code.bytes) fails Rejected(_)
}
