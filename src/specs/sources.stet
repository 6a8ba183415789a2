// What a file's marks mean. Only claims use this.
part of sources

// The line of the region's latest @@begin or @@solution, unless an @@end has followed it.
spec fn open_since(found: [Mark], name: Text) -> Int? {
  last = found.last() else return none
  if last.name == name and last.kind is :begin | :solution { return last.line }
  if last.name == name and last.kind == :end { return none }
  open_since(found[..found.size - 1], name)
}

// The line is between a mark that opens the region and the @@end that follows it.
spec fn is_marked(found: [Mark], name: Text, line: Int) -> Bool {
  last = found.last() else return false
  earlier = found[..found.size - 1]
  is_marked(earlier, name, line)
    or (last.name == name
      and last.kind == :end
      and open_since(earlier, name) is some(first)
      and first <= line <= last.line)
}

pub spec fn is_in_region(regions: Map<Text, List<Span>>, name: Text, line: Int) -> Bool {
  regions.get(name) is some(spans) and covers(spans, line)
}

spec fn has_spans_of(regions: Map<Text, List<Span>>, found: [Mark], lines: [Line]) -> Bool {
  every name: Text {
    every at, line in lines {
      line.fate is :dropped(_) or is_in_region(regions, name, at) == is_marked(found, name, at)
    }
  }
}

spec fn are_regions_of(regions: Map<Text, List<Span>>, found: [Mark], lines: [Line]) -> Bool {
  has_spans_of(regions, found, lines) and every name: Text { open_since(found, name) is none }
}

spec fn is_bare(line: Line) -> Bool { line.fate is :dropped(_) or line.text.is_blank() }

// The callout is on the first line, from its mark on, that has something on it.
spec fn is_callout_of(callout: Callout, mark: Mark, lines: [Line]) -> Bool {
  mark.kind == :callout
    and callout.name == mark.name
    and 0 <= mark.line <= callout.line < lines.size
    and not is_bare(lines[callout.line])
    and every passed in mark.line..callout.line { is_bare(lines[passed]) }
}

spec fn are_callouts_of(callouts: [Callout], found: [Mark], lines: [Line]) -> Bool {
  every callout in callouts {
    any mark in found { is_callout_of(callout, mark, lines) }
  }
    and every mark in found {
      mark.kind != :callout or any callout in callouts { is_callout_of(callout, mark, lines) }
    }
}

pub spec fn are_on_code(callouts: [Callout], lines: [Line]) -> Bool {
  every callout in callouts {
    0 <= callout.line < lines.size and lines[callout.line].fate is not :dropped(_)
  }
}

pub spec fn have_own_names(callouts: [Callout]) -> Bool {
  every later, callout in callouts {
    every earlier in 0..later { callouts[earlier].name != callout.name }
  }
}
