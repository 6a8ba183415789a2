// Turns a handout into its two finished editions, or into the list of its mistakes. It uses no
// ports.
part specs/filling

import ./answers
import ./blocks { Span }
import ./callouts { Mention, Numbering, Point }
import ./handout_parts { Excerpt, Part, Quote }
import ./handouts { Handout }
import ./listing { Listing }
import ./markdown
import ./mistakes { Mistake }
import ./selection { covers }
import ./sources { Language, Source }
import ./tables

// Each problem is a line for the user, which names a file and a line in it.
pub data Rejected { problems: List<Text> }

pub data Unreadable { reason: Text }

// Both are always made, so that they can't disagree, and a mistake in either refuses both.
pub data Filled { students: Text, instructors: Text }

type Edition = students | instructors

// One edition, which has a text unless its prose and its callouts disagree, or it quotes a secret.
data Draft { numbering: Numbering, mistakes: List<Mistake>, text: Text? }

data Value { text: Text, source_line: Int }

data Extract { file: Text, language: Language, listing: Listing, points: List<Point> }

pub fn fill(
  name: Str,
  contents: [u8],
  read_source: fn(Str) -> List<u8> fails Unreadable,
) -> Filled {
  // The steps are joined up: what's returned is this handout, finished with its own sources.
  claim if succeeds {
    last handouts.parse(contents) returned handout
      and last load_all(_, asked, _) returned loaded
      and identical(asked, handout)
      and are_editions(result, handout, loaded)
  }

  handout = handouts.parse(contents) catch e { fail rejected(name, [e]) }
  finish(name, handout, load_all(name, handout, read_source))
}

fn finish(name: Str, handout: Handout, loaded: Map<Text, Source>) -> Filled {
  claim if succeeds { are_editions(result, handout, loaded) }

  students = draft(handout.without_answers(), loaded, :students, Numbering())
  editions_differ = handout.parts.any(part => part is :boundary(_))
    or loaded.any((_, source) => source.in_task.has(true))
  instructors = if editions_differ {
    draft(handout, loaded, :instructors, students.numbering)
  } else {
    students
  }

  if students.text is some(for_students) and instructors.text is some(for_instructors) {
    return Filled { students: for_students, instructors: for_instructors }
  }

  found = instructors.mistakes
    + students.mistakes
      .filter(mistake => not instructors.mistakes.has(mistake))
      .map(mistake => Mistake(mistake.line, "in the students' edition, {mistake.message}"))
  fail rejected(name, found.sorted_by(mistake => mistake.line))
}

// Callouts that are in `earlier` keep their numbers, and the rest follow as they're shown.
fn draft(
  handout: Handout,
  loaded: Map<Text, Source>,
  edition: Edition,
  earlier: Numbering,
) -> Draft {
  claim if result.text is some(text) {
    is_edition(text, handout, loaded, edition, earlier.shown, result.numbering.shown)
  }

  extracts = extract_all(handout, loaded, edition)
  var numbering = earlier, blocks = List<List<Text>>()
  for at, extracted in extracts {
    invariant are_numbered(extracts[..at], earlier.shown, numbering.shown)

    blocks.push(code_block(extracted, edit numbering))
  }

  found = numbering.check(handout.mentions())
    + handout.parts.filter_map(part => check_secret(part, loaded, edition))
  text = if found.is_empty() { render(handout, loaded, blocks, numbering) } else { none }
  Draft { numbering, mistakes: found, text }
}

fn rejected(file: Str, found: [Mistake]) -> Rejected {
  Rejected { problems: found.map(mistake => mistake.describe(file)) }
}

// Returns the files that the directives name, which have the regions and values that they name.
// Each is read once, and if it's broken, that's reported once.
fn load_all(
  name: Str,
  handout: Handout,
  read_source: fn(Str) -> List<u8> fails Unreadable,
) -> Map<Text, Source> {
  claim if succeeds { handout.mistakes.is_empty() }
  claim if succeeds {
    every file, source in result {
      any load(_, asked, _, _) returned read { asked == file and identical(read, source) }
    }
  }

  var problems = rejected(name, handout.mistakes).problems
  var tried = Set<Text>(), loaded = Map<Text, Source>()
  for part in handout.parts {
    (file, line) = match part {
      :excerpt(excerpt) => (excerpt.file[..], excerpt.line)
      :quote(quote) => (quote.file[..], quote.line)
      :prose(_) | :mention(_) | :boundary(_) => continue
    }

    if not tried.has(file) {
      tried.add(file)
      loaded.put(file, load(name, file, line, read_source)) catch e { problems.extend(e.problems) }
    }

    source = loaded.get(file) else continue
    {
      if part is :excerpt(excerpt) { _ = spans_of(excerpt, source) }
      if part is :quote(quote) { _ = value_of(quote, source) }
    } catch e {
      problems.push(e.describe(name))
    }
  }

  if not problems.is_empty() { fail Rejected { problems } }
  loaded
}

// `line` is the first in the handout that names the file.
fn load(
  name: Str,
  file: Str,
  line: Int,
  read_source: fn(Str) -> List<u8> fails Unreadable,
) -> Source {
  // It's what `parse` made, in the language that the file's name gives.
  claim if succeeds {
    last sources.parse(read_as, _) returned source
      and sources.language_of(file) == read_as
      and identical(source, result)
  }

  language = sources.language_of(file)
    else fail rejected(name, [Mistake(line, "{file} isn't named like a C, C++ or Python file")])
  contents = read_source(file) catch e {
    fail rejected(name, [Mistake(line, "can't read {file}: {e.reason}")])
  }

  sources.parse(language, contents) catch e { fail rejected(file, [e]) }
}

// Returns an extract for each excerpt, in order.
fn extract_all(handout: Handout, loaded: Map<Text, Source>, edition: Edition) -> List<Extract> {
  claim are_extracts_of(result, excerpts_in(handout.parts), loaded, edition)

  var extracts = List<Extract>()
  for done, part in handout.parts {
    invariant are_extracts_of(extracts, excerpts_in(handout.parts[..done]), loaded, edition)

    :excerpt(excerpt) = part else continue
    source = loaded.get(excerpt.file) else panic("its file was loaded")
    extracts.push(extract(excerpt, source, edition)) catch _ { panic("its regions were found") }
  }

  extracts
}

fn extract(excerpt: Excerpt, source: Source, edition: Edition) -> Extract {
  claim succeeds == every name in excerpt.regions { source.regions.has(name) }
  claim if succeeds { is_extract_of(result, excerpt, source, edition) }

  marked = selection.lines_in(spans_of(excerpt, source), source.lines.size)
  framed = if excerpt.has_context { selection.with_frames(marked, source.outline) } else { marked }
  wanted = selection.with_blank_gaps(framed, source.lines)
  hidden = if edition == :students { source.in_task } else { List.filled(wanted.size, false) }
  shown = source.callouts.filter(callout => wanted[callout.line] and not hidden[callout.line])
  Extract {
    file: excerpt.file,
    language: source.language,
    listing: listing.lay_out(source.lines, wanted, hidden),
    points: shown.map(callout => Point {
      file: excerpt.file,
      name: callout.name,
      source_line: callout.line,
      handout_line: excerpt.line,
    }),
  }
}

fn spans_of(excerpt: Excerpt, source: Source) -> List<Span> {
  claim succeeds == every name in excerpt.regions { source.regions.has(name) }
  claim if succeeds {
    every line in 0..source.lines.size { covers(result, line) == is_named(excerpt, source, line) }
  }

  if excerpt.regions.is_empty() { return [Span { first: 0, last: source.lines.size - 1 }] }
  var spans = List<Span>()
  for region in excerpt.regions {
    found = source.regions.get(region) else {
      known = if source.regions.is_empty() { "none" } else { source.regions.keys().join(", ") }
      fail Mistake(excerpt.line, "{excerpt.file} has no region {region} (it has {known})")
    }

    spans.extend(found)
  }

  spans
}

fn value_of(quote: Quote, source: Source) -> Value {
  claim succeeds == (source.defines.get(quote.name) is some([only]) and only.body is :value(_))

  found = source.defines.get(quote.name)
    else fail Mistake(quote.line, "{quote.file} has no #define {quote.name}")
  [define] = found else {
    lines = "lines {found[0].line + 1} and {found[1].line + 1}"
    fail Mistake(quote.line, "{quote.file} has more than one #define {quote.name}, as on {lines}")
  }

  match define.body {
    :value(text) => Value { text, source_line: define.line }
    :flawed(flaw) => fail cant_quote(quote, define.line, flaw.reason)
  }
}

fn cant_quote(quote: Quote, source_line: Int, reason: Str) -> Mistake {
  Mistake(quote.line, "{quote.name} ({quote.file}:{source_line + 1}) can't be quoted: it {reason}")
}

fn loaded_value(quote: Quote, loaded: Map<Text, Source>) -> Value {
  source = loaded.get(quote.file) else panic("its file was loaded")
  value_of(quote, source) catch _ { panic("its value was found") }
}

// A value in a task is part of a solution, so only an answer may quote it.
fn check_secret(part: Part, loaded: Map<Text, Source>, edition: Edition) -> Mistake? {
  claim (result is not none) == gives_away(part, loaded, edition)

  :quote(quote) = part else return none
  if edition == :instructors { return none }
  source = loaded.get(quote.file) else panic("its file was loaded")
  line = loaded_value(quote, loaded).source_line
  if not source.in_task[line] { return none }
  cant_quote(quote, line, "is in a solution, so put this @@value in an answer")
}

// Every row begins with a number or a colon, so no line of code can close the fence.
fn code_block(extracted: Extract, edit numbering: Numbering) -> List<Text> {
  claim is_block_of(result, extracted, numbering.shown)
  claim is_grown(old numbering.shown, numbering.shown, extracted.points)

  var numbers = Map<Int, List<Int>>()
  for at, point in extracted.points {
    invariant is_grown(old numbering.shown, numbering.shown, extracted.points[..at])
    invariant every line: Int {
      are_numbers_of(
        numbers.get(line) else [],
        points_on(extracted.points[..at], line),
        numbering.shown,
      )
    }

    numbers.get_or_insert(point.source_line + 1, []).push(numbering.assign(point))
  }

  var lines: List<Text> = ["```{extracted.language.tag}", extracted.file]
  lines.append(extracted.listing.render(numbers))
  lines.push("```")
  lines
}

// `blocks` has the lines of each excerpt, in order.
fn render(
  handout: Handout,
  loaded: Map<Text, Source>,
  blocks: [List<Text>],
  numbering: Numbering,
) -> Text {
  claim is_rendered(result, handout, loaded, blocks, numbering.shown)

  in_tables = tables.quotes_in(handout.parts)
  var pieces = List<Text>(), shown = 0
  for at, part in handout.parts {
    invariant shown == excerpts_in(handout.parts[..at]).size and pieces.size == at
    invariant every done, piece in pieces {
      is_piece(piece, handout, loaded, done, blocks, numbering.shown, in_tables.has(done))
    }

    match part {
      :prose(text) => pieces.push(text)
      :boundary(_) => pieces.push("")
      :mention(mention) =>
        pieces.push(render_mention(mention, handout.parts.get(at - 1), numbering))
      :quote(quote) => {
        value = loaded_value(quote, loaded)
        pieces.push(markdown.code_span(value.text, quote.beside, in_tables.has(at)))
      }
      :excerpt(excerpt) => {
        pieces.push(blocks[shown].join(handout.newline + excerpt.margin))
        shown += 1
      }
    }
  }

  pieces.join("")
}

fn render_mention(mention: Mention, before: Part?, numbering: Numbering) -> Text {
  claim is_mention_text(result, mention, before, numbering.shown)

  number = numbering.number_of(mention)
  match mention.kind {
    :explain => "**({number})**"
    // Markdown would show buf[i](1) as a link.
    :ref if before is some(:prose(text)) and text.ends_with("]") => " ({number})"
    :ref => "({number})"
    :line => "{numbering.shown[number - 1].source_line + 1}"
  }
}
