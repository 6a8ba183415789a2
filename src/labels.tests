// Writes switches whose labels are known, in any layout, and checks which are shown with each line.
import ./selection
import ./sources

type Part =
  | statement
  | label
  | two_labels
  | label_after_goto_label
  | label_after_macro
  | open_switch
  | open_if
  | open_disabled
  | next_branch
  | last_branch
  | close

data Step { part: Part, is_on_same_line: Bool }

// A switch, an #if or a run of labels is named by the index of its first item.
data Item { line: Int, inside: List<Int>, frame_of: Int? }

// `labels` are those in force, and `ends` those that an #if's earlier branches ended with. Each
// list also has the #ifs that its labels are in.
data Open {
  part: Part,
  block: Int,
  labels: List<Int>,
  ends: List<Int> = [],
  has_else: Bool = false,
}

data Writer {
  lines: List<Text> = [],
  items: List<Item> = [],
  open: List<Open> = [],
  labels: List<Int> = [],
}

fn Writer.add(edit self, text: Str, frame_of: Int?, is_on_same_line: Bool) {
  is_after_code = @lines.last() is some(last) and not last.starts_with("#")
  if not (is_on_same_line and is_after_code) { @lines.push("") }
  @lines[@lines.size - 1].add("{text} ")

  var inside = @open.map(open => open.block) + @labels
  for open in @open {
    if open.part == :open_switch { inside.extend(open.labels) }
  }

  if frame_of is some(block) { inside.push(block) }
  @items.push(Item { line: @lines.size - 1, inside, frame_of })
}

fn Writer.take_step(edit self, step: Step) {
  same = step.is_on_same_line
  block = @items.size
  match step.part {
    :statement => @add("f();", none, same)
    :label | :two_labels => {
      @labels = [block] + @open.filter(open => open.part != :open_switch).map(open => open.block)
      @add("case 1:", block, same)
      if step.part == :two_labels { @add("default:", block, same) }
      @add("f();", none, same)
    }
    :label_after_goto_label | :label_after_macro => {
      @add(if step.part == :label_after_macro { "FALL(1)" } else { "retry:" }, none, same)
      @take_step(Step { ..step, part: :label })
    }
    :open_switch => {
      @add("switch (a) \{", block, same)
      @open.push(Open { part: step.part, block, labels: replace(edit @labels, []) })
    }
    :open_if | :open_disabled => {
      @add(if step.part == :open_if { "#ifdef A" } else { "#if 0" }, block, false)
      @open.push(Open { part: step.part, block, labels: @labels })
    }
    :next_branch | :last_branch => {
      open = @open[@open.size - 1]
      if open.part != :open_if or open.has_else { return }
      @add(if step.part == :last_branch { "#else" } else { "#elif B" }, open.block, false)
      edit conditional = @open[@open.size - 1]
      conditional.has_else = step.part == :last_branch
      conditional.ends.append(replace(edit @labels, conditional.labels))
    }
    :close => if @open.size > 1 { @close(same) }
  }
}

fn Writer.close(edit self, is_on_same_line: Bool) {
  open = @open.pop() else panic("something is open")
  if open.part == :open_switch {
    @labels = open.labels
    @add("}", open.block, is_on_same_line)
  } else {
    @add("#endif", open.block, false)
    @labels = if open.part == :open_if { open.ends + @labels } else { [] }
    if not open.has_else { @labels.extend(open.labels) }
  }
}

test "a line is shown with the labels that it's under, and no others" (steps: List<Step>) {
  var writer = Writer {}
  writer.take_step(Step { part: :open_switch, is_on_same_line: false })
  for step in steps { writer.take_step(step) }
  while not writer.open.is_empty() { writer.close(is_on_same_line: steps.size % 2 == 0) }

  code = writer.lines.join("\n")
  source = sources.parse(:c, code)
  for at in 0..writer.lines.size {
    selected = List.filled_by(writer.lines.size, line => line == at)
    inside = writer.items.filter(item => item.line == at).flat_map(item => item.inside)
    var expected = copy selected
    for item in writer.items {
      if item.frame_of is some(block) and inside.has(block) { expected[item.line] = true }
    }

    expect (code, at, selection.with_frames(selected, source.outline)) == (code, at, expected)
  }
}

// The rest of this file tries every build of a switch, and knows no rule for joining branches.
table Row   | text: Str {
  statement | "f();"
  label     | "case 1:"
  begin     | "#ifdef A"
  next      | "#elif B"
  last      | "#else"
  end       | "#endif"
}

// `branch` counts from 0, and `conditional` is the index of the #if's row.
data Branch { conditional: Int, branch: Int, is_else: Bool }

// A row is compiled only in builds that take each branch of its `path`. An #if's own rows are in
// it.
data Placed { row: Row, path: List<Branch> }

// Leaves out the rows that can't stand where they are, and ends with a statement.
fn place(rows: [Row]) -> List<Placed> {
  var placed = List<Placed>(), path = List<Branch>()
  for row in copy rows + List.filled(rows.size, Row.end) + [:statement] {
    if row == :begin {
      path.push(Branch { conditional: placed.size, branch: 0, is_else: false })
    }

    if row is :next | :last {
      edit open = path.last() else continue
      if open.is_else { continue }
      open = Branch { ..open, branch: open.branch + 1, is_else: row == :last }
    }

    if row == :end and path.is_empty() { continue }
    placed.push(Placed { row, path })
    if row == :end { _ = path.pop() }
  }

  placed
}

// A build gives each #if the branch that it takes, which is past its last if it takes none.
fn all_builds(placed: [Placed]) -> List<Map<Int, Int>> {
  var builds = [Map<Int, Int>()].map(build => copy build)
  for line in placed.filter(line => line.row == :end) {
    last = line.path[line.path.size - 1]
    var longer = List<Map<Int, Int>>()
    for build in builds {
      for branch in 0..last.branch + if last.is_else { 1 } else { 2 } {
        longer.push(build)
        longer[longer.size - 1][last.conditional] = branch
      }
    }

    builds = longer
  }

  builds
}

fn check_builds(rows: [Row]) {
  placed = place(rows)
  var labels_of = List.filled(placed.size, List<Int>())
  for build in all_builds(placed) {
    var labels = List<Int>(), has_body = false
    for at, line in placed {
      if line.path.any(step => build.get(step.conditional) != step.branch) { continue }
      if line.row == :label {
        if replace(edit has_body, false) { labels.clear() }
        labels.push(at)
      } else if line.row == :statement {
        has_body = true
        labels_of[at].extend(labels)
      }
    }
  }

  code = "switch (a) \{\n{placed.map(line => line.row.text).join("\n")}\n}"
  source = sources.parse(:c, code)
  for at, line in placed {
    if line.row != :statement { continue }
    needed = labels_of[at] + [at]
    around = needed.flat_map(other => placed[other].path.map(step => step.conditional))
    var expected = List.filled(placed.size + 2, true)
    for other, candidate in placed {
      expected[other + 1] = if candidate.row is :statement | :label {
        needed.has(other)
      } else {
        around.has(candidate.path[candidate.path.size - 1].conditional)
      }
    }

    selected = List.filled_by(expected.size, index => index == at + 1)
    expect (code, at, selection.with_frames(selected, source.outline)) == (code, at, expected)
  }
}

type FewRows = List<Row> where it.size <= 14

test "a statement is shown with the labels that any build gives it, and their #ifs" (
  rows: FewRows,
) {
  check_builds(rows)
}

test "in every switch of six rows, a statement is shown with the labels of each build" {
  first = each(Row.label, :begin)
  for number in 0..Row.all.size.pow(5) {
    rest = List.filled_by(5, at => Row.all[number / Row.all.size.pow(at) % Row.all.size])
    check_builds([first] + rest)
  }
}
