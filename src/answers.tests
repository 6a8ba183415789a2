import ./filling { Filled, Rejected }
import ./labs { editions, filled, problems }

test "an answer's two lines go whole, wherever they are" {
  margin = each("", "  ", "> ", "\t")
  newline = each("\n", "\r\n", " \n")
  (open, end) = ("{margin}@@answer(a){newline}", "{margin}@@end(a)")
  expect editions("{open}One\n{end}{newline}Two\n{open}{end}{newline}{open}Three\n{end}", "")
    == Filled { students: "Two\n", instructors: "One\nTwo\nThree\n" }
}

test "answers have to be well formed and paired, and a mistake in one refuses both editions" {
  expect problems("""
    @@end(a)
    @@answer(a)
    @@answer(b)
    @@end(b)
    @@end(c)
    @@excerpt(gone.c)
    @@end(a)
    @@answer(d)
    So @@end(d)
    @@answer(e) 42
    @@answer
    """)
    == [
      "lab.md:1: @@end(a) has no @@answer before it",
      "lab.md:3: this answer is inside answer a, which is open since line 2",
      "lab.md:5: @@end(c) has no @@answer before it",
      "lab.md:8: @@answer(d) has no @@end",
      "lab.md:9: @@end needs a line of its own",
      "lab.md:10: @@answer needs a line of its own",
      "lab.md:11: expected @@answer(NAME)",
      "lab.md:6: can't read gone.c: it's missing",
    ]
}

test "an @@end is left alone in code and comments, and an @@answer in backticks or escaped" {
  handout = "```\n\\@@answer(a)\n```\n<!--\n@@end(a)\n-->\n`@@answer(a)`\n\\@@end(a)\n"
  expect filled(handout) == handout
}

test "a mistyped comment can't pass an answer on to the students" {
  margin = each("", "        ")
  answer = "{margin}@@answer(a)\n{margin}42\n{margin}@@end(a)\n"
  expect problems("Wire it. <!-- check ->\n{answer}PB5 --> LED\n")
    == ["lab.md:1: this comment is never closed"]
}

test "a comment may be wrapped in the paragraph under an answer's line" {
  comment = "So <!-- was\n@@ref(none) --> it is.\n"
  expect editions("@@answer(a)\n{comment}@@end(a)\n{comment}", "")
    == Filled { students: comment, instructors: comment + comment }
}

// Both lines count from 1.
fn enclosed_answer(line: Int, opens_on: Int) -> Text {
  "lab.md:{line}: this @@answer would be ignored: put the answer's two lines outside the fence or"
    + " comment that opens on line {opens_on}"
}

test "an answer in fenced code is refused" {
  expect problems("Finish this:\n\n```c\n@@answer(top)\nOCR0A = 249;\n@@end(top)\n```\n")
    == [enclosed_answer(4, opens_on: 3)]
}

test "an answer that's commented out with its question is refused" {
  expect problems(
    "# Lab\n\n<!-- What is the top?\n\n@@answer(top)\nIt is 249.\n@@end(top) -->\n\nDone.\n"
  ) == [enclosed_answer(5, opens_on: 3)]
}

test "an answer whose two lines are each in a comment is refused" {
  expect problems("What is the top?\n\n<!-- @@answer(top) -->\nIt is 249.\n<!-- @@end(top) -->\n")
    == [enclosed_answer(3, opens_on: 3)]
}

test "an answer under a forgotten fence that a later block closes is refused" {
  question = "What is the top?\n\n@@answer(top)\nIt is 249.\n@@end(top)\n"
  expect problems("```\nmake flash\n\n{question}\n```sh\nmake clean\n```\n")
    == [enclosed_answer(6, opens_on: 1)]
}

test "a fence that's forgotten in one answer doesn't drop the next question" {
  first = "What is the top?\n@@answer(q)\n```c\nOCR0A = 249;\n@@end(q)\n"
  second = "What is the mode?\n@@answer(q)\n```c\nTCCR0A = 2;\n```\n@@end(q)\n"
  expect problems("{first}\n{second}") == [enclosed_answer(8, opens_on: 3)]
}

test "an answer under a forgotten fence is listed with the one that's then never closed" {
  expect problems("```\nmake\n\n@@answer(q)\n249\n@@end(q)\n\n```\nmake clean\n```\n")
    == [enclosed_answer(4, opens_on: 1), "lab.md:10: this code block is never closed"]
}

test "an answer in a fence or a comment is listed with the other mistakes" {
  expect problems("@@ref\n<!-- @@answer(q) -->\n249\n@@end(q)\n@@excerpt(gone.c)\n") == [
    "lab.md:1: expected @@ref(NAME) or @@ref(FILE, NAME)",
    enclosed_answer(2, opens_on: 2),
    "lab.md:4: @@end(q) has no @@answer before it",
    "lab.md:5: can't read gone.c: it's missing",
  ]
}

test "a handout may show an answer's syntax, and an answer may hold fences and comments" {
  syntax =
    "Write `@@answer(q)` above it.\n\n```\n\\@@answer(q)\nx(); // @@end(r)\n@@end(q)\n```\n\n"
      + "<!-- \\@@answer(q) @@ref(old) -->\n\nWhat is the top?\n"
  answer = "```c\nOCR0A = 249;\n```\n<!-- 250 counts -->\n"
  expect editions("{syntax}@@answer(top)\n{answer}@@end(top)\nDone.\n", "")
    == Filled { students: "{syntax}Done.\n", instructors: "{syntax}{answer}Done.\n" }
}

// Both lines count from 1.
fn enclosed_solution(line: Int, opens_on: Int) -> Text {
  "lab.md:{line}: this @@solution would be ignored: use an excerpt or an answer instead of the"
    + " fence or comment that opens on line {opens_on}"
}

test "a solution that's pasted into a fence is refused" {
  code = "void setup(void) \{\n  // @@solution(s)\n  OCR0A = 249;\n  // @@end(s)\n}\n"
  expect problems("Start from this:\n\n```c\n{code}```\n") == [enclosed_solution(5, opens_on: 3)]
}

test "a handout may show a solution's syntax, and other marks in a fence" {
  handout = "Write `// @@solution(s)` above it.\n\n"
    + "```c\n// \\@@solution(s)\n// @@begin(r)\nblink();\n// @@end(r)\n```\n\n"
    + "<!-- \\@@solution(s) -->\n"
  expect filled(handout) == handout
}

// The rest of this file writes handouts whose author's meaning is known, with secrets in and around
// fences and comments.
table Container | first: Str | other: Str {
  top           | ""         | ""
  quotation     | "> "       | "> "
  item          | "1. "      | "   "
  quoted_item   | "> - "     | ">   "
}

fn Container.hold(self, lines: [Text], newline: Str) -> Text {
  "{@first}Lab{newline}" + lines.map(line => "{@other}{line}{newline}").join("")
}

// A line that may begin or end a fence or a comment, whether or not another line pairs with it.
table Stray     | text: Str {
  blank         | ""
  backticks     | "```"
  tagged        | "```c"
  longer        | "````"
  indented      | "  ```"
  tildes        | "~~~"
  comment       | "<!--"
  late_comment  | "So <!-- check"
  comment_end   | "-->"
  whole_comment | "<!-- check -->"
  backtick      | "The ` key"
}

// The word that opens a secret, and what its author is told to do if it's in a fence or a comment.
table Opener | advice: Str {
  answer     | "put the answer's two lines outside"
  solution   | "use an excerpt or an answer instead of"
}

// How an author may write a secret's two lines.
table Style | before: Str | after: Str {
  plain     | ""          | ""
  indented  | "    "      | ""
  commented | "<!-- "     | " -->"
  tight     | "<!--"      | "-->"
  as_code   | "x(); // "  | ""
}

fn question(number: Int, style: Style, secret: Opener = :answer) -> List<Text> {
  [
    "Question {number}?",
    "{style.before}@@{secret.name}(q){style.after}",
    "KEY {number}.",
    "{style.before}@@end(q){style.after}",
  ]
}

fn with_stray(lines: [Text], at: Int, stray: Stray) -> List<Text> {
  var result = copy lines
  result.insert(at, stray.text)
  result
}

// Most strays make a mistake, so every place is tried for the last two, to find those that don't.
test "whatever is opened or closed around it, no secret gets out and no question is lost" (
  styles: (Style?, Style?),
  earlier: (u8, Stray)?,
  opening: Stray,
  closing: Stray,
  container: Container,
  has_crlf: Bool,
) {
  var lines =
    question(1, styles.0 else :plain, each(Opener.all)) + question(2, styles.1 else :plain)
  if earlier is some((at, stray)) { lines = with_stray(lines, Int(at) % (lines.size + 1), stray) }

  // Two backticks could make these lines a code span in prose, which the next test is about.
  backticks = [earlier?.1 else :blank, opening, closing].count(stray => stray == :backtick)
  if backticks >= 2 and (styles.0 == :as_code or styles.1 == :as_code) { return }

  for to in 0..=lines.size {
    for from in 0..=to {
      written = with_stray(with_stray(lines, to, closing), from, opening)
      handout = container.hold(written, if has_crlf { "\r\n" } else { "\n" })
      both = editions(handout) catch Rejected(_) { continue }
      expect not both.students.contains("KEY")
      expect both.students.count("Question") == 2 and both.instructors.count("KEY") == 2
    }
  }
}

test "an @@answer in a wrapped code span is left as written, unless it begins its line" {
  span = "The ` key\n{question(1, :as_code).join("\n")}\nThe ` key"
  expect editions(span) == Filled { students: span, instructors: span }
  expect editions(span.replace("x(); // ", "")).students == "The ` key\nQuestion 1?\nThe ` key"
}

// A line in a fence or a comment. For a solution, that word takes the place of "answer".
table Enclosed | text: Str                       | is_mistake: Bool {
  words        | "é answer"                      | false
  end          | "@@end(q)"                      | false
  others       | "@@ref(answer) @@excerpt(no.c)" | false
  other_marks  | "// @@begin(q) @@callout(q)"    | false
  escaped      | `\@@answer(q) \\@@answer(q)`    | false
  lookalikes   | "@answer(q) @@ answer(q)"       | false
  longer_words | "@@answers(q) @@answer_key"     | false
  longer_names | "@@answer2 @@answer-key"        | false
  answer       | "@@answer(q)"                   | true
  after_code   | "é(); // @@answer(q) so"        | true
  in_backticks | "`@@answer(q)`"                 | true
  bare         | "@@answer"                      | true
  unfinished   | "@@answer(q"                    | true
  joined       | "x-@@answer q"                  | true
  after_at     | "@@@answer(q)"                  | true
  in_another   | "@@ref(@@answer)"               | true
  after_escape | `\@@answer(q) @@answer(q)`      | true
  twice        | "@@answer(q) @@answer(r)"       | true
}

// The enclosed line goes between `before` and `after`.
table Wrapper   | before: Str           | after: Str {
  backticks     | "```c\n"              | "\n```"
  tildes        | "~~~\n\n"             | "\n\n~~~"
  nested        | "````\n```\n"         | "\n```\n````"
  fence_title   | "~~~c "               | "\n~~~"
  fenced_note   | "```\n<!--"           | "-->\n```"
  comment       | "<!--\n\n"            | "\n\n-->"
  noted_fence   | "<!--\n```\n"         | "\n```\n-->"
  one_line      | "<!--"                | "-->"
  after_words   | "So <!-- was\nthis "  | " --> it is."
  between_spans | "`@@answer(q)` <!-- " | " --> `@@answer(q)` \\@@answer(q)"
}

data Block { wrapper: Wrapper, line: Enclosed, secret: Opener, is_in_answer: Bool }

// Compares the run with a model that knows where each block was put, and never reads the handout.
fn check(blocks: [Block], container: Container, newline: Str) {
  var written = List<Text>(), students = List<Text>(), instructors = List<Text>()
  var expected = List<Text>()
  for block in blocks {
    text = "{block.wrapper.before}{block.line.text}{block.wrapper.after}"
    lines = text.lines().map(line => line.replace("answer", block.secret.name))
    if block.is_in_answer { written.push("@@answer(a)") } else { students.extend(lines) }
    if block.line.is_mistake {
      opens_on = written.size + 2  // The container has a line of its own.
      expected.push(
        "lab.md:{opens_on + block.wrapper.before.count("\n")}: this @@{block.secret.name} would"
          + " be ignored: {block.secret.advice} the fence or comment that opens on line {opens_on}"
      )
    }

    written.extend(lines)
    instructors.extend(lines)
    if block.is_in_answer { written.push("@@end(a)") }
  }

  handout = container.hold(written, newline)
  if expected.is_empty() {
    expect editions(handout) == Filled {
      students: container.hold(students, newline),
      instructors: container.hold(instructors, newline),
    }
  } else {
    expect editions(handout) fails Rejected { problems } and problems == expected
  }
}

test "a fence or a comment is refused just if it opens a secret, at that line" {
  block = Block {
    wrapper: each(Wrapper.all),
    line: each(Enclosed.all),
    secret: each(Opener.all),
    is_in_answer: each(false, true),
  }

  for container in Container.all {
    for newline in ["\n", "\r\n"] { check([block], container, newline) }
  }
}

test "each of several fences and comments is refused just if it opens a secret" (
  blocks: List<Block>,
  container: Container,
) {
  check(blocks, container, "\n")
  check(blocks.filter(block => not block.line.is_mistake), container, "\n")
}
