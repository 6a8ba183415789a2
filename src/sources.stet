// A source file, read once into all that its excerpts and quoted values need.
part specs/sources

import ./blocks { Outline, Span }
import ./c_blocks
import ./c_tokens
import ./defines { Define }
import ./hash_lines
import ./long_tokens
import ./marks { Mark }
import ./mistakes { Mistake }
import ./python_blocks
import ./python_tokens
import ./removals
import ./selection { covers }
import ./solutions
import ./source_lines { Line }
import ./tokens { Token }

pub table Language | tag: Str {
  c                | "c"
  cpp              | "cpp"
  python           | "python"
}

pub fn language_of(file: Str) -> Language? {
  match (try file.cut_last('.').1).lower_ascii()[..] {
    "c" | "h" => :c
    "cc" | "cpp" | "cxx" | "hh" | "hpp" | "ino" => :cpp
    "py" => :python
    else => none
  }
}

pub data Callout { name: Text, line: Int }

pub type Source {
  pub readonly language: Language,
  pub readonly lines: List<Line>,
  pub readonly regions: Map<Text, List<Span>>,  // A scattered region has several spans.
  pub readonly callouts: List<Callout>,         // These are in the file's order.
  pub readonly outline: Outline,
  pub readonly in_task: List<Bool>,  // This flags the lines that are kept from students.
  pub readonly defines: Map<Text, List<Define>>,
}
  // A callout is on a line that can be shown, and no other in the file has its name.
  claim are_on_code(@callouts, @lines) and have_own_names(@callouts)
  claim @in_task.size == @lines.size

pub fn parse(language: Language, contents: [u8]) -> Source {
  claim if succeeds {
    contents.utf8() is some(text) and result.lines.size == text.lines().size
  }

  claim if succeeds
      and contents.utf8() is some(text)
      and scan(language, marks.joined(text.lines())) returns all_tokens {
    marks.loses_just_its_marks(result.lines, text.lines(), all_tokens)
      and if marks.strip(text.lines(), all_tokens) returns stripped {
        are_regions_of(result.regions, stripped.marks, result.lines)
          and marks.are_cuts_of(stripped.cuts, all_tokens)
          and defines.are_defines_of(
            result.defines,
            marks.text_of(text.lines()),
            all_tokens,
            stripped.cuts,
          )
          and are_callouts_of(result.callouts, stripped.marks, result.lines)
          and solutions.are_tasks_of(result.in_task, stripped.marks, result.lines)
      }
  }

  originals = decode(contents).lines()
  code = marks.joined(originals)
  all_tokens = scan(language, code)
  all_hash_lines = hash_lines.find(all_tokens)
  stripped = marks.strip(originals, all_tokens)

  // Only a file's first mistake is reported, so the order of these steps decides which that is.
  removals.check_comment_ends(stripped.shortened, originals, stripped.lines)
  regions = pair_regions(stripped.marks, stripped.lines)
  callouts = place_callouts(stripped.marks, stripped.lines)
  outline = match language {
    :c | :cpp => c_blocks.find(all_tokens, all_hash_lines)
    :python => Outline { blocks: python_blocks.find(code, all_tokens) }
  }

  in_task = solutions.find_tasks(stripped, all_tokens, all_hash_lines)
  removals.check_hash_lines(all_hash_lines, stripped.lines)
  Source {
    language,
    lines: stripped.lines,
    regions,
    callouts,
    outline: long_tokens.add_to(outline, all_tokens),
    in_task,
    defines: defines.find(code, all_tokens, all_hash_lines, stripped.cuts),
  }
}

fn scan(language: Language, code: Str) -> List<Token> {
  match language {
    :c | :cpp => c_tokens.scan(code)
    :python => python_tokens.scan(code)
  }
}

// Editors and compilers disagree on whether a lone CR ends a line, so no numbering would be right.
pub fn decode(contents: [u8]) -> Str {
  claim if succeeds { result.bytes == contents }

  for at, line in contents.lines() {
    if line.utf8() is none {
      fail Mistake(at, "this line isn't UTF-8: save the file as UTF-8")
    }

    if line.has('\r') {
      fail Mistake(at, "this line has a lone CR: end lines with LF or CR LF")
    }
  }

  contents.utf8() else panic("every line is UTF-8")
}

// An end names its region, so regions can overlap without nesting.
fn pair_regions(found: [Mark], lines: [Line]) -> Map<Text, List<Span>> {
  claim if succeeds { are_regions_of(result, found, lines) }

  var regions = Map<Text, List<Span>>(), open = Map<Text, Int>()
  for at, mark in found {
    invariant every name: Text { open.get(name) == open_since(found[..at], name) }
    invariant has_spans_of(regions, found[..at], lines)

    match mark.kind {
      :begin | :solution => {
        if open.get(mark.name) is some(first) {
          fail Mistake(mark.line, "region {mark.name} is already open, since line {first + 1}")
        }

        open[mark.name] = mark.line
      }
      :end => {
        first = open.swap_remove(mark.name)
          else fail Mistake(mark.line, "@@end({mark.name}) has no @@begin before it")
        if not lines[first..mark.line + 1].any(line => line.has_content()) {
          fail Mistake(first, "region {mark.name} is empty")
        }

        regions.get_or_insert(mark.name, []).push(without_dropped_ends(first, mark.line, lines))
      }
      :callout => {}
    }
  }

  if open.entry_list().min_by(entry => entry.value) is some(unclosed) {
    opener = found.last_where(mark => mark.name == unclosed.key and mark.kind != :callout)
      else panic("a mark opened it")
    fail Mistake(opener.line, "@@{opener.kind.name}({opener.name}) has no @@end")
  }

  regions
}

// A mark on a line of its own isn't in its region, or one that's indented oddly or put just past a
// brace would bring in a block that has none of the region's code.
fn without_dropped_ends(first: Int, last: Int, lines: [Line]) -> Span {
  proved require 0 <= first
    and any at in first..=last { at < lines.size and lines[at].fate is not :dropped(_) }
  claim every at, line in lines {
    line.fate is :dropped(_) or (result.first <= at <= result.last) == (first <= at <= last)
  }

  var span = Span(first, last)
  while lines[span.first].is_dropped() { span.first += 1 }
  while lines[span.last].is_dropped() { span.last -= 1 }
  span
}

// A callout points at its own line, or at the next one if it stands alone. It can't reach past the
// end of a region, where it would drop out of the excerpt that it was written for.
fn place_callouts(found: [Mark], lines: [Line]) -> List<Callout> {
  proved require marks.are_by_line(found) and every mark in found { 0 <= mark.line < lines.size }
  claim if succeeds {
    are_callouts_of(result, found, lines) and have_own_names(result)
  }

  var callouts = List<Callout>(), marked_at = Map<Text, Int>(), target = 0
  for at, mark in found {
    invariant every callout in callouts { marked_at.has(callout.name) }
    invariant 0 <= target <= lines.size and every later in found[at..] {
      every passed in later.line..target { not lines[passed].has_content() }
    }

    match mark.kind {
      :callout => {
        if marked_at.get(mark.name) is some(earlier) {
          fail Mistake(mark.line, "callout {mark.name} is already on line {earlier + 1}")
        }

        marked_at[mark.name] = mark.line
        target = max(target, mark.line)
        while target < lines.size and not lines[target].has_content() { target += 1 }
        if target == lines.size { fail points_at_nothing(mark.name, mark.line) }
        callouts.push(Callout { name: mark.name, line: target })
      }
      :end => if callouts.last() is some(latest) and latest.line > mark.line {
        line = marked_at.get(latest.name) else panic("every callout's mark is recorded")
        fail points_at_nothing(latest.name, line)
      }
      :begin | :solution => {}
    }
  }

  callouts
}

fn points_at_nothing(name: Str, line: Int) -> Mistake {
  Mistake(line, "callout {name} points at nothing: put it on its line of code, or above it")
}
