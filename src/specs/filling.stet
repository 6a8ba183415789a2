// What a filled handout has to be. Only claims use this.
part of filling

spec fn is_named(excerpt: Excerpt, source: Source, line: Int) -> Bool {
  excerpt.regions.is_empty()
    or any name in excerpt.regions { sources.is_in_region(source.regions, name, line) }
}

spec fn is_context(excerpt: Excerpt, source: Source, line: Int) -> Bool {
  shared = source.outline.shared
  excerpt.has_context and any block in source.outline.blocks {
    selection.frames(block.frame, shared, shared.size, line) and any inner in 0..source.lines.size {
      block.span.first <= inner <= block.span.last and is_named(excerpt, source, inner)
    }
  }
}

spec fn is_hidden(source: Source, edition: Edition, line: Int) -> Bool {
  edition == :students and source.in_task.get(line) == true
}

// It shows the lines of its regions and the blocks around them, and otherwise only blank lines.
// Students are shown no line of a task, and get a notice in its place.
spec fn shows_its_lines(rows: Listing, excerpt: Excerpt, source: Source, edition: Edition) -> Bool {
  every at, line in source.lines {
    is_chosen = is_named(excerpt, source, at) or is_context(excerpt, source, at)
    if is_hidden(source, edition, at) {
      not listing.shows(rows, at)
        and (not is_chosen or listing.holds_back(rows, at) or line.fate is :dropped(_))
    } else if is_chosen {
      listing.shows(rows, at) or line.fate is :dropped(_)
    } else {
      not listing.shows(rows, at) or line.text.is_blank()
    }
  }
}

// A task's notice is for a whole task, and only students get one.
spec fn has_whole_tasks(rows: Listing, source: Source, edition: Edition) -> Bool {
  every row in rows.rows {
    if row is :task(first, last) {
      edition == :students and listing.is_whole_task(source.in_task, first, last)
    }
  }
}

spec fn is_point_of(point: Point, callout: sources.Callout, file: Text) -> Bool {
  point.file == file and point.name == callout.name and point.source_line == callout.line
}

// Its points are the callouts on the lines that it shows.
spec fn has_its_callouts(extracted: Extract, source: Source) -> Bool {
  every callout in source.callouts {
    not listing.shows(extracted.listing, callout.line)
      or any point in extracted.points { is_point_of(point, callout, extracted.file) }
  }
    and every point in extracted.points {
      listing.shows(extracted.listing, point.source_line)
        and any callout in source.callouts { is_point_of(point, callout, extracted.file) }
    }
}

spec fn is_extract_of(
  extracted: Extract,
  excerpt: Excerpt,
  source: Source,
  edition: Edition,
) -> Bool {
  extracted.file == excerpt.file
    and listing.is_faithful(extracted.listing, source.lines)
    and shows_its_lines(extracted.listing, excerpt, source, edition)
    and has_whole_tasks(extracted.listing, source, edition)
    and has_its_callouts(extracted, source)
}

spec fn are_extracts_of(
  extracts: [Extract],
  excerpts: [Excerpt],
  loaded: Map<Text, Source>,
  edition: Edition,
) -> Bool {
  extracts.size == excerpts.size and every at, excerpt in excerpts {
    loaded.get(excerpt.file) is some(source)
      and is_extract_of(extracts[at], excerpt, source, edition)
  }
}

spec fn excerpts_in(parts: [Part]) -> [Excerpt] {
  last = parts.last() else return []
  earlier = excerpts_in(parts[..parts.size - 1])
  if last is :excerpt(excerpt) { earlier + [excerpt] } else { earlier }
}

// The instructor's numbers begin with the students', so a callout has the same one in both.
spec fn are_editions(filled: Filled, handout: Handout, loaded: Map<Text, Source>) -> Bool {
  any first: Numbering {
    any lesson: Handout {
      lesson.parts == answers.outside_answers(handout.parts)
        and lesson.newline == handout.newline
        and is_edition(filled.students, lesson, loaded, :students, [], first.shown)
    }
      and if has_secrets(handout, loaded) {
        any all: Numbering {
          is_edition(filled.instructors, handout, loaded, :instructors, first.shown, all.shown)
        }
      } else {
        filled.instructors == filled.students
      }
  }
}

spec fn has_secrets(handout: Handout, loaded: Map<Text, Source>) -> Bool {
  any part in handout.parts { part is :boundary(_) }
    or any _, source in loaded { source.in_task.has(true) }
}

// The text is the handout with each directive filled in, and the prose agrees with the callouts.
// A callout's number is its place in `shown`, which is a Numbering's, so none is in it twice.
spec fn is_edition(
  text: [u8],
  handout: Handout,
  loaded: Map<Text, Source>,
  edition: Edition,
  earlier: [Point],
  shown: [Point],
) -> Bool {
  any extracts: List<Extract> {
    are_extracts_of(extracts, excerpts_in(handout.parts), loaded, edition)
      and are_numbered(extracts, earlier, shown)
      and callouts.agree(handouts.mentions_in(handout.parts), shown)
      and every part in handout.parts { not gives_away(part, loaded, edition) }
      and any blocks: List<List<Text>> {
        are_blocks_of(blocks, extracts, shown) and is_rendered(text, handout, loaded, blocks, shown)
      }
  }
}

spec fn has_callout(points: [Point], point: Point) -> Bool {
  any other in points { callouts.is_same_callout(other, point) }
}

// The callouts that have numbers are just the `earlier` ones, and then those that the extracts
// show.
spec fn are_numbered(extracts: [Extract], earlier: [Point], shown: [Point]) -> Bool {
  earlier.is_prefix_of(shown)
    and every extracted in extracts {
      every point in extracted.points { has_callout(shown, point) }
    }
    and every at in earlier.size..shown.size {
      any extracted in extracts { extracted.points.has(shown[at]) }
    }
}

spec fn is_grown(before: [Point], after: [Point], points: [Point]) -> Bool {
  before.is_prefix_of(after)
    and every point in points { has_callout(after, point) }
    and every at in before.size..after.size { points.has(after[at]) }
}

spec fn points_on(points: [Point], line_number: Int) -> [Point] {
  points.filter(point => point.source_line + 1 == line_number)
}

spec fn are_numbers_of(numbers: [Int], points: [Point], shown: [Point]) -> Bool {
  numbers.size == points.size and every at, number in numbers {
    1 <= number <= shown.size and callouts.is_same_callout(shown[number - 1], points[at])
  }
}

// Between the fences and under the file's name, each row is printed with its callouts' numbers.
spec fn is_block_of(lines: [Text], extracted: Extract, shown: [Point]) -> Bool {
  lines.size == extracted.listing.rows.size + 3
    and lines[0].starts_with("```")
    and lines[1] == extracted.file
    and lines[lines.size - 1] == "```"
    and every at, row in extracted.listing.rows {
      any numbers: List<Int> {
        listing.is_printed(lines[at + 2], row, numbers)
          and are_numbers_of(numbers, points_on(extracted.points, listing.first_number(row)), shown)
      }
    }
}

spec fn are_blocks_of(blocks: [List<Text>], extracts: [Extract], shown: [Point]) -> Bool {
  blocks.size == extracts.size
    and every at, block in blocks { is_block_of(block, extracts[at], shown) }
}

// Markdown reads ]( as the middle of a link, so a reference is kept apart from a bracket.
spec fn is_mention_text(text: [u8], mention: Mention, before: Part?, shown: [Point]) -> Bool {
  follows_bracket = before is some(:prose(prose)) and prose.bytes.last() == ']'
  any at, point in shown {
    callouts.is_about(mention, point)
      and text == match mention.kind {
        :explain => "**(" + signed_decimal(at + 1) + ")**"
        :ref if follows_bracket => " (" + signed_decimal(at + 1) + ")"
        :ref => "(" + signed_decimal(at + 1) + ")"
        :line => signed_decimal(point.source_line + 1)
      }
  }
}

// The file has just one #define of this name, and the text is its value, as code.
spec fn is_quote_text(text: [u8], quote: Quote, source: Source, is_in_table: Bool) -> Bool {
  source.defines.get(quote.name) is some([define])
    and define.body is :value(value)
    and markdown.is_code_span(text, value, quote.beside, is_in_table)
}

// The part quotes a name that's defined on a line which this edition mustn't show.
spec fn gives_away(part: Part, loaded: Map<Text, Source>, edition: Edition) -> Bool {
  part is :quote(quote)
    and loaded.get(quote.file) is some(source)
    and source.defines.get(quote.name) is some(found)
    and any define in found { is_hidden(source, edition, define.line) }
}

spec fn is_piece(
  piece: Text,
  handout: Handout,
  loaded: Map<Text, Source>,
  at: Int,
  blocks: [List<Text>],
  shown: [Point],
  is_in_table: Bool,
) -> Bool {
  require 0 <= at < handout.parts.size

  match handout.parts[at] {
    :prose(text) => piece == text
    :boundary(_) => piece.is_empty()
    :mention(mention) => is_mention_text(piece, mention, handout.parts.get(at - 1), shown)
    :quote(quote) =>
      loaded.get(quote.file) is some(source) and is_quote_text(piece, quote, source, is_in_table)
    :excerpt(excerpt) => blocks.get(excerpts_in(handout.parts[..at]).size) is some(lines)
      and piece.bytes == lines.join(handout.newline.bytes + excerpt.margin.bytes)
  }
}

spec fn is_rendered(
  text: [u8],
  handout: Handout,
  loaded: Map<Text, Source>,
  blocks: [List<Text>],
  shown: [Point],
) -> Bool {
  in_tables = tables.quotes_in(handout.parts)
  any pieces: List<Text> {
    text == pieces.join("") and pieces.size == handout.parts.size and every at, piece in pieces {
      is_piece(piece, handout, loaded, at, blocks, shown, in_tables.has(at))
    }
  }
}
