// A line of a source file after its marks have been removed, and what that has made of it.
pub const blanks = ascii_set(" \t")

pub data Line { text: Text, fate: Fate = :kept }

// marks.stet decides this once, so that nothing else has to work it out from the text.
pub type Fate =
  | kept               // It has code or words, or was always blank.
  | blanked            // It held only marks, but is shown blank, as when it ends a macro.
  | dropped(Leftover)  // It held only marks, and no excerpt shows it.

// What a dropped line still has: a macro's backslash, or the star of a line in a long comment.
pub type Leftover = nothing | backslash | star

pub fn Line.is_dropped(self) -> Bool { @fate is :dropped(_) }

pub fn Line.held_only_marks(self) -> Bool { @fate != :kept }

pub fn Line.has_content(self) -> Bool { not @is_dropped() and not @text.is_blank() }

pub fn indentation(text: Str) -> Str { text[..text.bytes.skip(0, blanks)] }

pub fn ends_with_backslash(text: Str) -> Bool { text.trim_end().ends_with("\\") }
