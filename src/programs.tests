// Writes C and Python programs whose blocks are known, for the model to take excerpts from.

pub type Construct = function | loop | long_loop | branch | do_or_try | switch | conditional

// These headers have no braces, so they take the next statement or construct as their body.
pub type BareHeader = loop | condition | long_condition | otherwise

pub type Step =
  | open(Construct)
  | bare(BareHeader)
  | next_branch
  | close
  | statement
  | long_statement
  | decoy
  | long_decoy
  | comment
  | long_comment
  | blank
  | define

pub fn all_steps() -> List<Step> {
  var steps = Construct.all.map(construct => Step.open(construct))
  steps.append(BareHeader.all.map(header => Step.bare(header)))
  steps + [
    :next_branch,
    :close,
    :statement,
    :long_statement,
    :decoy,
    :long_decoy,
    :comment,
    :long_comment,
    :blank,
    :define,
  ]
}

// What a line is, as far as putting a mark on it goes.
pub type LineKind = code | comment | inside_comment | unmarkable

pub data Define { name: Text, value: Text }

// A block is named by the index of its first line.
pub data PlainLine {
  text: Text,
  kind: LineKind,
  inside: List<Int>,
  frame_of: Int?,
  define: Define?,
}

data Open { construct: Construct, block: Int, label: Int? = none, has_body: Bool = false }

data Writer {
  is_python: Bool,
  indent: Text,
  lines: List<PlainLine> = [],
  open: List<Open> = [],
  bare: Int? = none,  // This is the block of the bare headers that still need a body.
}

// The last line is a statement that's in no block.
pub fn write(steps: [Step], is_python: Bool, indent: Str) -> List<PlainLine> {
  var writer = Writer { is_python, indent }
  for step in steps { writer.take_step(step) }
  writer.finish_body()
  while not writer.open.is_empty() { writer.take_step(:close) }
  writer.take_step(:statement)
  writer.lines
}

fn Writer.add(edit self, code: Str, block: Int?, is_frame: Bool = true, kind: LineKind = :code) {
  var inside = @open.map(open => open.block) + @open.filter_map(open => open.label)
  if block is some(own) { inside.push(own) }
  if @bare is some(waiting) { inside.push(waiting) }
  is_at_margin = code.is_empty() or (code.starts_with("#") and not @is_python)
  @lines.push(PlainLine {
    text: if is_at_margin { copy code } else { @indent.repeat(@open.size) + code },
    kind,
    inside,
    frame_of: if is_frame { block } else { none },
    define: none,
  })
}

// Returns the block of the statement or construct that's about to be written.
fn Writer.begin(edit self) -> Int {
  if edit @open.last() is some(open) { open.has_body = true }
  @bare.take() else @lines.size
}

fn Writer.add_frame(edit self, c: Str, python: Str, block: Int) {
  for line in (if @is_python { python } else { c }).lines() { @add(line, block) }
}

fn Writer.finish_body(edit self) {
  if @bare is not none or @open.last()?.has_body == false { @take_step(:statement) }
}

table opening(construct: Construct) -> (Str, Str) {
  :function    => ("static void\nf(int a,\n  int b)\n\{", "@native\ndef f(a,\n    b):")
  :loop        => ("for (i = 0; i < n; i++) \{", "for i in range(n):")
  :long_loop   => ("while (a &&\n  b &&\n  c) \{", "while (a and\n  b and\n  c):")
  :branch      => ("if (a) \{", "if a:")
  :do_or_try   => ("do \{", "try:")
  :switch      => ("switch (a) \{", "class A:")
  :conditional => ("#ifdef A", "with a as b:")
}

// Python's has a statement on its last line.
table bare_header(header: BareHeader) -> (Str, Str) {
  :loop           => ("for (;;)", "while True: f()")
  :condition      => ("if (ready)", "if ready: f()")
  :long_condition => ("if (a &&\n  b &&\n  c)", "if (a and\n  b and\n  c): f()")
  :otherwise      => ("if (a)\n  f();\nelse", "if a: f()\nelse: g()")
}

// What stands before a #define's name, and its value.
const spellings: List<(Text, Text)> = [
  ("#define", "30"),
  ("#  define", "(F_CPU  /\t64 /* é */ | 1)"),
  ("# /* why */ define", `"http://lab/a @@end(a) "`),
  ("#\tdefine", "'\{'"),
  ("#define", "16'000"),
]

fn Writer.take_step(edit self, step: Step) {
  end = if @is_python { "" } else { ";" }
  match step {
    :open(construct) => {
      if construct == :conditional and @bare is not none { @take_step(:statement) }
      block = @begin()
      (c, python) = opening(construct)
      @add_frame(c, python, block)
      @open.push(Open { construct, block })
    }
    :bare(header) => {
      block = @begin()
      (c, python) = bare_header(header)
      @add_frame(c, python, block)
      if not @is_python { @bare = block }
    }
    :next_branch => @next_branch()
    :close => @close()
    :statement => @add("f{@lines.size}(){end}", @begin())
    :long_statement => {
      block = @begin()
      @add("f(1,", block)
      @add("  2,", block, is_frame: false)
      @add("  3){end}", block)
    }
    :decoy => @add(`s = "\" } # // @@end(a) /* @@callout(x) */"` + end, @begin())
    :long_decoy => {
      block = @begin()
      @add(if @is_python { "s = '''" } else { `s = R"(` }, block, kind: :unmarkable)
      @add("# // @@end(a) }\t ", block, is_frame: false, kind: :unmarkable)
      @add(if @is_python { "'''" } else { `)";` }, block, kind: :unmarkable)
    }

    // A statement follows each of these, so that it's plain which blocks they're in.
    :comment => {
      @add(
        if @is_python { "# It's \{ a note." } else { "// It's \{ a note." },
        none,
        kind: :comment,
      )
      @take_step(:statement)
    }
    :long_comment => if not @is_python {
      block = @lines.size
      @add("/* It's \{", block, kind: :unmarkable)
      @add(" * a long", block, is_frame: false, kind: :inside_comment)
      @add(" * note. */", block, kind: :unmarkable)
      @take_step(:statement)
    }
    :blank => {
      @add("", none, kind: :unmarkable)
      @take_step(:statement)
    }
    :define => if not @is_python {
      at = @lines.size
      (start, value) = spellings[at % spellings.size]
      @add("{start} V{at} {value}", none)
      @lines[at].define = Define { name: "V{at}", value }
      @take_step(:statement)
    }
  }
}

fn Writer.next_branch(edit self) {
  @finish_body()
  var open = @open.pop() else return
  match open.construct {
    :branch => @add_frame("}\nelse if (b ||\n  c) \{", "elif (b or\n  c):", open.block)
    :do_or_try if @is_python => @add("except OSError:", open.block)
    :conditional if not @is_python => @add("#elif B", open.block)
    :switch if not @is_python => {
      open.label = @lines.size
      @open.push(Open { ..open, has_body: false })
      return @add("case {@lines.size}:", open.label)
    }
    else => {}
  }

  @open.push(Open { ..open, has_body: false })
}

fn Writer.close(edit self) {
  @finish_body()
  open = @open.pop() else return
  match open.construct {
    :do_or_try => @add_frame("}\nwhile (a &&\n  b);", "finally: f()", open.block)
    :conditional => @add_frame("#endif", "", open.block)
    else => @add_frame("}", "", open.block)
  }
}
