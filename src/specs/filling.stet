// What a filled handout has to be. Only claims use this.
part of filling

spec fn is_named(excerpt: Excerpt, source: Source, line: Int) -> Bool {
  excerpt.regions.is_empty()
    or any name in excerpt.regions { sources.is_in_region(source.regions, name, line) }
}

spec fn is_context(excerpt: Excerpt, source: Source, line: Int) -> Bool {
  excerpt.has_context and any block in source.blocks {
    covers(block.frame, line) and any inner in 0..source.lines.size {
      block.span.first <= inner <= block.span.last and is_named(excerpt, source, inner)
    }
  }
}

// It shows the lines of its regions and the blocks around them, and otherwise only blank lines.
spec fn shows_its_lines(rows: Listing, excerpt: Excerpt, source: Source) -> Bool {
  every at, line in source.lines {
    if is_named(excerpt, source, at) or is_context(excerpt, source, at) {
      listing.shows(rows, at) or line.is_control
    } else {
      not listing.shows(rows, at) or line.text.is_blank()
    }
  }
}

spec fn is_point_of(point: Point, callout: sources.Callout, file: Text) -> Bool {
  point.file == file and point.name == callout.name and point.source_line == callout.line
}

// Its points are the callouts on the lines that it shows.
spec fn has_its_callouts(extracted: Extract, source: Source) -> Bool {
  every callout in source.callouts {
    not listing.shows(extracted.listing, callout.line)
      or any point in extracted.points { is_point_of(point, callout, extracted.file) }
  }
    and every point in extracted.points {
      listing.shows(extracted.listing, point.source_line)
        and any callout in source.callouts { is_point_of(point, callout, extracted.file) }
    }
}

spec fn is_extract_of(extracted: Extract, excerpt: Excerpt, source: Source) -> Bool {
  extracted.file == excerpt.file
    and listing.is_faithful(extracted.listing, source.lines)
    and shows_its_lines(extracted.listing, excerpt, source)
    and has_its_callouts(extracted, source)
}
