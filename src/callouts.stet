// Numbers the callouts that a handout shows, and ties them to its prose.
import ./mistakes { Mistake }

// A callout that an excerpt shows. Its file and its name identify it.
pub data Point {
  file: Text,
  name: Text,
  source_line: Int,
  handout_line: Int,  // This is where it's first shown.
}

pub type MentionKind = explain | ref | line

// A directive in the prose that names a callout.
pub data Mention { kind: MentionKind, file: Text?, name: Text, line: Int }

// A callout's number is its place in this list, counting from 1.
pub type Numbering { pub readonly shown: List<Point> = [] }
  // No callout has two numbers.
  claim every later in 0..@shown.size {
    every earlier in 0..later { not is_same_callout(@shown[earlier], @shown[later]) }
  }

pub spec fn is_same_callout(a: Point, b: Point) -> Bool { a.file == b.file and a.name == b.name }

pub spec fn is_about(mention: Mention, callout: Point) -> Bool {
  mention.name == callout.name and (mention.file is none or mention.file == callout.file)
}

spec fn has_one_callout(mention: Mention, shown: [Point]) -> Bool {
  shown.count(callout => is_about(mention, callout)) == 1
}

spec fn has_one_explanation(callout: Point, mentions: [Mention]) -> Bool {
  mentions.count(mention => mention.kind == :explain and is_about(mention, callout)) == 1
}

// Each mention is about one callout, and each callout has one explanation.
pub spec fn agree(mentions: [Mention], shown: [Point]) -> Bool {
  every mention in mentions { has_one_callout(mention, shown) }
    and every callout in shown { has_one_explanation(callout, mentions) }
}

pub fn Numbering.new() -> Numbering { Numbering {} }

// Returns the callout's number, which is the next one unless it has been shown before.
pub fn Numbering.assign(edit self, callout: Point) -> Int {
  claim 1 <= result <= @shown.size and is_same_callout(@shown[result - 1], callout)
  claim @shown == old @shown or (@shown == old @shown + [callout] and result == @shown.size)

  known = @shown.find_where(other => other.name == callout.name and other.file == callout.file)
  if known is some(at) { return at + 1 }
  @shown.push(callout)
  @shown.size
}

fn Mention.names(self, callout: Point) -> Bool {
  claim result == is_about(self, callout)

  @name == callout.name and if @file is some(file) { file == callout.file } else { true }
}

// Returns the number of the callout that a mention is about. Call `check` first.
pub fn Numbering.number_of(self, mention: Mention) -> Int {
  claim 1 <= result <= @shown.size and is_about(mention, @shown[result - 1])

  1 + (@shown.find_where(callout => mention.names(callout)) else panic("the mention was checked"))
}

pub fn Numbering.check(self, mentions: [Mention]) -> List<Mistake> {
  // It finds no mistake exactly when the prose and the callouts agree.
  claim result.is_empty() == agree(mentions, @shown)

  mentions.filter_map(mention => check_mention(mention, @shown))
    + @shown.filter_map(callout => check_callout(callout, mentions))
}

fn check_mention(mention: Mention, shown: [Point]) -> Mistake? {
  claim (result is none) == has_one_callout(mention, shown)

  matches = shown.filter(callout => mention.names(callout))
  if matches.size == 1 { return none }
  if matches.is_empty() {
    place = if mention.file is some(file) { " of {file}" } else { "" }
    return Mistake(mention.line, "no excerpt{place} shows a callout named {mention.name}")
  }

  files = matches.map(callout => callout.file).join(" and ")
  example = "@@{mention.kind.name}({matches[0].file}, {mention.name})"
  Mistake(mention.line, "callout {mention.name} is in {files}: say which, as in {example}")
}

fn check_callout(callout: Point, mentions: [Mention]) -> Mistake? {
  claim (result is none) == has_one_explanation(callout, mentions)

  explanations = mentions.filter(mention => mention.kind == :explain and mention.names(callout))
  if explanations.size == 1 { return none }
  subject = "callout {callout.name} ({callout.file}:{callout.source_line + 1})"
  if explanations.is_empty() {
    return Mistake(callout.handout_line, "{subject} has no @@explain")
  }

  Mistake(explanations[1].line, "{subject} is already explained on line {explanations[0].line + 1}")
}
