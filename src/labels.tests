// Writes switches whose labels are known, in any layout, and checks which are shown with each line.
import ./selection
import ./sources

type Part =
  | statement
  | label
  | two_labels
  | label_after_goto_label
  | label_after_macro
  | open_switch
  | open_if
  | open_disabled
  | next_branch
  | close

data Step { part: Part, is_on_same_line: Bool }

// A switch, an #if or a run of labels is named by the index of its first item.
data Item { line: Int, inside: List<Int>, frame_of: Int? }

// `labels` are those in force, and `ends` those that an #if's earlier branches ended with.
data Open { part: Part, block: Int, labels: List<Int>, ends: List<Int> = [] }

data Writer {
  lines: List<Text> = [],
  items: List<Item> = [],
  open: List<Open> = [],
  labels: List<Int> = [],
}

fn Writer.add(edit self, text: Str, frame_of: Int?, is_on_same_line: Bool) {
  is_after_code = @lines.last() is some(last) and not last.starts_with("#")
  if not (is_on_same_line and is_after_code) { @lines.push("") }
  @lines[@lines.size - 1].add("{text} ")

  var inside = @open.map(open => open.block) + @labels
  for open in @open {
    if open.part == :open_switch { inside.extend(open.labels) }
  }

  if frame_of is some(block) { inside.push(block) }
  @items.push(Item { line: @lines.size - 1, inside, frame_of })
}

fn Writer.take_step(edit self, step: Step) {
  same = step.is_on_same_line
  block = @items.size
  match step.part {
    :statement => @add("f();", none, same)
    :label | :two_labels => {
      @labels = [block]
      @add("case 1:", block, same)
      if step.part == :two_labels { @add("default:", block, same) }
      @add("f();", none, same)
    }
    :label_after_goto_label | :label_after_macro => {
      @add(if step.part == :label_after_macro { "FALL(1)" } else { "retry:" }, none, same)
      @take_step(Step { ..step, part: :label })
    }
    :open_switch => {
      @add("switch (a) \{", block, same)
      @open.push(Open { part: step.part, block, labels: replace(edit @labels, []) })
    }
    :open_if | :open_disabled => {
      @add(if step.part == :open_if { "#ifdef A" } else { "#if 0" }, block, false)
      @open.push(Open { part: step.part, block, labels: @labels })
    }
    :next_branch => if @open.last() is some(open) and open.part == :open_if {
      @add("#elif B", open.block, false)
      edit conditional = @open[@open.size - 1]
      conditional.ends.append(replace(edit @labels, conditional.labels))
    }
    :close => if @open.size > 1 { @close(same) }
  }
}

fn Writer.close(edit self, is_on_same_line: Bool) {
  open = @open.pop() else panic("something is open")
  if open.part == :open_switch {
    @labels = open.labels
    @add("}", open.block, is_on_same_line)
  } else {
    @add("#endif", open.block, false)
    @labels = if open.part == :open_if { open.ends + @labels } else { open.labels }
  }
}

test "a line is shown with the labels that it's under, and no others" (steps: List<Step>) {
  var writer = Writer {}
  writer.take_step(Step { part: :open_switch, is_on_same_line: false })
  for step in steps { writer.take_step(step) }
  while not writer.open.is_empty() { writer.close(is_on_same_line: steps.size % 2 == 0) }

  code = writer.lines.join("\n")
  source = sources.parse(:c, code)
  for at in 0..writer.lines.size {
    selected = List.filled_by(writer.lines.size, line => line == at)
    inside = writer.items.filter(item => item.line == at).flat_map(item => item.inside)
    var expected = copy selected
    for item in writer.items {
      if item.frame_of is some(block) and inside.has(block) { expected[item.line] = true }
    }

    expect (code, at, selection.with_frames(selected, source.blocks)) == (code, at, expected)
  }
}
