// Which lines a file's solutions make secret. Only claims use this.
part of solutions

// The line of the latest @@solution with this name, unless its @@end has followed it.
spec fn secret_since(found: [Mark], name: Text) -> Int? {
  last = found.last() else return none
  if last.name == name and last.kind == :solution { return last.line }
  if last.name == name and last.kind == :end { return none }
  secret_since(found[..found.size - 1], name)
}

// The line is between an @@solution and its @@end, whatever other regions it's in.
spec fn is_secret(found: [Mark], line: Int) -> Bool {
  last = found.last() else return false
  earlier = found[..found.size - 1]
  is_secret(earlier, line)
    or (last.kind == :end
      and secret_since(earlier, last.name) is some(first)
      and first <= line <= last.line)
}

// Leaving aside lines of only marks, the tasks have every secret line and no other.
pub spec fn are_tasks_of(in_task: [Bool], found: [Mark], lines: [Line]) -> Bool {
  in_task.size == lines.size
    and every at, line in lines { line.fate != :kept or in_task[at] == is_secret(found, at) }
}
