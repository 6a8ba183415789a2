// Writes handouts whose author's meaning is known, with secrets in and around fences and comments.
import ./filling { Filled, Rejected }
import ./labs { editions }

table Container | first: Str | other: Str {
  top           | ""         | ""
  quotation     | "> "       | "> "
  item          | "1. "      | "   "
  quoted_item   | "> - "     | ">   "
}

fn Container.hold(self, lines: [Text], newline: Str) -> Text {
  "{@first}Lab{newline}" + lines.map(line => "{@other}{line}{newline}").join("")
}

// A line that may begin or end a fence or a comment, whether or not another line pairs with it.
table Stray     | text: Str {
  blank         | ""
  backticks     | "```"
  tagged        | "```c"
  longer        | "````"
  indented      | "  ```"
  tildes        | "~~~"
  comment       | "<!--"
  late_comment  | "So <!-- check"
  comment_end   | "-->"
  whole_comment | "<!-- check -->"
  backtick      | "The ` key"
}

// The word that opens a secret, and what its author is told to do if it's in a fence or a comment.
table Opener | advice: Str {
  answer     | "put the answer's two lines outside"
  solution   | "use an excerpt or an answer instead of"
}

// How an author may write a secret's two lines.
table Style | before: Str | after: Str {
  plain     | ""          | ""
  indented  | "    "      | ""
  commented | "<!-- "     | " -->"
  tight     | "<!--"      | "-->"
  as_code   | "x(); // "  | ""
}

fn question(number: Int, style: Style, secret: Opener = :answer) -> List<Text> {
  [
    "Question {number}?",
    "{style.before}@@{secret.name}(q){style.after}",
    "KEY {number}.",
    "{style.before}@@end(q){style.after}",
  ]
}

fn with_stray(lines: [Text], at: Int, stray: Stray) -> List<Text> {
  var result = copy lines
  result.insert(at, stray.text)
  result
}

// Most strays make a mistake, so every place is tried for the last two, to find those that don't.
test "whatever is opened or closed around it, no secret gets out and no question is lost" (
  styles: (Style?, Style?),
  earlier: (u8, Stray)?,
  opening: Stray,
  closing: Stray,
  container: Container,
  has_crlf: Bool,
) {
  var lines =
    question(1, styles.0 else :plain, each(Opener.all)) + question(2, styles.1 else :plain)
  if earlier is some((at, stray)) { lines = with_stray(lines, Int(at) % (lines.size + 1), stray) }

  // Two backticks could make these lines a code span in prose, which the next test is about.
  backticks = [earlier?.1 else :blank, opening, closing].count(stray => stray == :backtick)
  if backticks >= 2 and (styles.0 == :as_code or styles.1 == :as_code) { return }

  for to in 0..=lines.size {
    for from in 0..=to {
      written = with_stray(with_stray(lines, to, closing), from, opening)
      handout = container.hold(written, if has_crlf { "\r\n" } else { "\n" })
      both = editions(handout) catch Rejected(_) { continue }
      expect not both.students.contains("KEY")
      expect both.students.count("Question") == 2 and both.instructors.count("KEY") == 2
    }
  }
}

test "an @@answer in a wrapped code span is left as written, unless it begins its line" {
  span = "The ` key\n{question(1, :as_code).join("\n")}\nThe ` key"
  expect editions(span) == Filled { students: span, instructors: span }
  expect editions(span.replace("x(); // ", "")).students == "The ` key\nQuestion 1?\nThe ` key"
}

// A line in a fence or a comment. For a solution, that word takes the place of "answer".
table Enclosed | text: Str                       | is_mistake: Bool {
  words        | "é answer"                      | false
  end          | "@@end(q)"                      | false
  others       | "@@ref(answer) @@excerpt(no.c)" | false
  other_marks  | "// @@begin(q) @@callout(q)"    | false
  escaped      | `\@@answer(q) \\@@answer(q)`    | false
  lookalikes   | "@answer(q) @@ answer(q)"       | false
  longer_words | "@@answers(q) @@answer_key"     | false
  longer_names | "@@answer2 @@answer-key"        | false
  answer       | "@@answer(q)"                   | true
  after_code   | "é(); // @@answer(q) so"        | true
  in_backticks | "`@@answer(q)`"                 | true
  bare         | "@@answer"                      | true
  unfinished   | "@@answer(q"                    | true
  joined       | "x-@@answer q"                  | true
  after_at     | "@@@answer(q)"                  | true
  in_another   | "@@ref(@@answer)"               | true
  after_escape | `\@@answer(q) @@answer(q)`      | true
  twice        | "@@answer(q) @@answer(r)"       | true
}

// The enclosed line goes between `before` and `after`.
table Wrapper   | before: Str           | after: Str {
  backticks     | "```c\n"              | "\n```"
  tildes        | "~~~\n\n"             | "\n\n~~~"
  nested        | "````\n```\n"         | "\n```\n````"
  fence_title   | "~~~c "               | "\n~~~"
  fenced_note   | "```\n<!--"           | "-->\n```"
  comment       | "<!--\n\n"            | "\n\n-->"
  noted_fence   | "<!--\n```\n"         | "\n```\n-->"
  one_line      | "<!--"                | "-->"
  after_words   | "So <!-- was\nthis "  | " --> it is."
  between_spans | "`@@answer(q)` <!-- " | " --> `@@answer(q)` \\@@answer(q)"
}

data Block { wrapper: Wrapper, line: Enclosed, secret: Opener, is_in_answer: Bool }

// Compares the run with a model that knows where each block was put, and never reads the handout.
fn check(blocks: [Block], container: Container, newline: Str) {
  var written = List<Text>(), students = List<Text>(), instructors = List<Text>()
  var expected = List<Text>()
  for block in blocks {
    text = "{block.wrapper.before}{block.line.text}{block.wrapper.after}"
    lines = text.lines().map(line => line.replace("answer", block.secret.name))
    if block.is_in_answer { written.push("@@answer(a)") } else { students.extend(lines) }
    if block.line.is_mistake {
      opens_on = written.size + 2  // The container has a line of its own.
      expected.push(
        "lab.md:{opens_on + block.wrapper.before.count("\n")}: this @@{block.secret.name} would"
          + " be ignored: {block.secret.advice} the fence or comment that opens on line {opens_on}"
      )
    }

    written.extend(lines)
    instructors.extend(lines)
    if block.is_in_answer { written.push("@@end(a)") }
  }

  handout = container.hold(written, newline)
  if expected.is_empty() {
    expect editions(handout) == Filled {
      students: container.hold(students, newline),
      instructors: container.hold(instructors, newline),
    }
  } else {
    expect editions(handout) fails Rejected { problems } and problems == expected
  }
}

test "a fence or a comment is refused just if it opens a secret, at that line" {
  block = Block {
    wrapper: each(Wrapper.all),
    line: each(Enclosed.all),
    secret: each(Opener.all),
    is_in_answer: each(false, true),
  }

  for container in Container.all {
    for newline in ["\n", "\r\n"] { check([block], container, newline) }
  }
}

test "so is each of several" (blocks: List<Block>, container: Container) {
  check(blocks, container, "\n")
  check(blocks.filter(block => not block.line.is_mistake), container, "\n")
}
