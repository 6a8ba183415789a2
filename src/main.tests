// These tests run the real main on a simulated machine.
import server/scenarios {
  CommandResult, check_all_or_nothing, check_concurrent, read_file, run_command, start_command,
  write_file,
}

const source = "int a;\nint b; // @@begin(b) @@end(b)\n"
const handout = "Look:\n@@excerpt(lab1/a.c, b)\n"
const filled = "Look:\n```c\nlab1/a.c\n  : ... line 1 skipped ...\n2 | int b;\n```\n"

fn with_tool(scene: fn()) {
  scenarios.run(
    main,
    autostart: false,
    files: [("lab.md", handout), ("code/lab1/a.c", source), ("secret.c", "int key;\n")],
    scene,
  )
}

test "the filled handout is printed" with scenarios {
  with_tool(() => {
    expect run_command("lab.md code") == CommandResult { stdout: filled }
  })
}

test "a handout with a mistake prints nothing but the mistake" with scenarios {
  with_tool(() => {
    write_file("lab.md", handout + "@@excerpt(gone.c)\n")
    expect run_command("lab.md code") == CommandResult {
      exit_code: 1,
      stderr: "lab.md:3: can't read gone.c: code/gone.c: no such file or folder\n",
    }
  })
}

test "a handout can't name a file outside the sources" with scenarios {
  file = each("../secret.c", "/secret.c", "./lab1/a.c")
  with_tool(() => {
    write_file("lab.md", "@@excerpt({file})")
    expect run_command("lab.md code") == CommandResult {
      exit_code: 1,
      stderr: "lab.md:1: can't read {file}: name it from the sources folder, without . or ..\n",
    }
  })
}

test "a wrong command line exits with 2" with scenarios {
  with_tool(() => {
    expect run_command("x.md code")
      == CommandResult { exit_code: 2, stderr: "excerpts: x.md: no such file or folder\n" }
    expect run_command("lab.md").exit_code == 2
    expect run_command("--help").stdout.contains("usage")
  })
}

test "a reader that goes away ends the tool with 141" with scenarios {
  with_tool(() => {
    process = start_command("lab.md code")
    process.close_output()
    expect process.wait_for_exit(1m) == 141
  })
}

test "--out saves the handout, and a mistake leaves the saved one as it was" with scenarios {
  with_tool(() => {
    expect run_command("lab.md code -o out.md") == CommandResult {}
    expect read_file("out.md") == filled
    write_file("code/lab1/a.c", "int a;\n")
    expect run_command("lab.md code -o out.md") == CommandResult {
      exit_code: 1,
      stderr: "lab.md:2: lab1/a.c has no region b (it has none)\n",
    }

    expect read_file("out.md") == filled
  })
}

test "--check notices when the sources have drifted from the saved handout" with scenarios {
  with_tool(() => {
    check = "lab.md code -o out.md --check"
    expect run_command("lab.md code --check") == CommandResult {}
    expect run_command(check)
      == CommandResult { exit_code: 1, stderr: "excerpts: out.md hasn't been made yet\n" }
    write_file("out.md", filled)
    expect run_command(check) == CommandResult {}
    write_file("code/lab1/a.c", "\n" + source)
    expect run_command(check)
      == CommandResult { exit_code: 1, stderr: "excerpts: out.md is out of date\n" }
    expect read_file("out.md") == filled
  })
}

test "--check notices when only a line's number is wrong" with scenarios {
  with_tool(() => {
    write_file("lab.md", "@@excerpt(x.c, r)\n")
    write_file("code/x.c", "// @@begin(r)\nint n;\n// @@end(r)\n")
    write_file("out.md", "```c\nx.c\n1 | int n;\n```\n")
    expect run_command("lab.md code -o out.md --check")
      == CommandResult { exit_code: 1, stderr: "excerpts: out.md is out of date\n" }
  })
}

test "--check notices when a quoted value has changed" with scenarios {
  with_tool(() => {
    write_file("lab.md", "Wait @@value(button.c, DEBOUNCE_MS) ms.\n")
    write_file("code/button.c", "#define DEBOUNCE_MS 20\n")
    expect run_command("lab.md code -o out.md") == CommandResult {}
    expect run_command("lab.md code -o out.md --check") == CommandResult {}
    write_file("code/button.c", "#define DEBOUNCE_MS 30\n")
    expect run_command("lab.md code -o out.md --check")
      == CommandResult { exit_code: 1, stderr: "excerpts: out.md is out of date\n" }
    expect run_command("lab.md code") == CommandResult { stdout: "Wait `30` ms.\n" }
  })
}

test "a value's file has to be in the sources, and is never overwritten" with scenarios {
  (file, reason) = each(
    ("../secret.c", "name it from the sources folder, without . or .."),
    ("lab1/a.c", "--out would overwrite it"),
  )
  with_tool(() => {
    write_file("lab.md", "@@value({file}, A)")
    expect run_command("lab.md code -o code/lab1/a.c")
      == CommandResult { exit_code: 1, stderr: "lab.md:1: can't read {file}: {reason}\n" }
    expect read_file("code/lab1/a.c") == source
  })
}

test "an input is never overwritten" with scenarios {
  with_tool(() => {
    expect run_command("lab.md code -o ./lab.md")
      == CommandResult { exit_code: 2, stderr: "excerpts: --out would overwrite the handout\n" }
    expect run_command("lab.md code -o code/lab1/a.c") == CommandResult {
      exit_code: 1,
      stderr: "lab.md:2: can't read lab1/a.c: --out would overwrite it\n",
    }

    expect read_file("lab.md") == handout
    expect read_file("code/lab1/a.c") == source
  })
}

test "whatever fails, the saved handout is the old one or the new one" with scenarios {
  with_tool(() => {
    write_file("out.md", "last term's")
    check_all_or_nothing("lab.md code -o out.md")
  })
}

test "two runs at once act as if one ran after the other" with scenarios {
  second = each("lab.md code -o out.md", "lab.md code -o out.md --check")
  with_tool(() => check_concurrent("lab.md code -o out.md", second))
}

test "a handout that would mislead is never printed, saved or passed by --check" with scenarios {
  (prose, code, place) = each(
    ("1. Run:\n   ```\n\n{handout}\n   ```\n", copy source, "lab.md:2: "),
    ("Wire it. <!-- check ->\n\n{handout}\nPB5 --> LED\n", copy source, "lab.md:1: "),
    ("```c\n@@answer(top)\nOCR0A = 249;\n@@end(top)\n```\n", copy source, "lab.md:2: "),
    (copy handout, "// --\\ @@begin(b)\nint b; // @@end(b)\n", "lab1/a.c:1: "),
  )
  options = each("", " --check", " -o out.md", " --solutions", " --solutions -o out.md")
  with_tool(() => {
    write_file("lab.md", prose)
    write_file("code/lab1/a.c", code)
    result = run_command("lab.md code{options}")
    expect result.exit_code == 1 and result.stdout == "" and result.stderr.starts_with(place)
    expect read_file("out.md") is none
  })
}

test "solutions are printed, saved and checked only with --solutions" with scenarios {
  with_tool(() => {
    write_file("code/lab1/a.c", source.replace("@@begin", "@@solution"))
    held_back = filled.replace("2 | int b;", "  : ... line 2 is yours to write ...")
    expect run_command("lab.md code") == CommandResult { stdout: held_back }
    expect run_command("lab.md code --solutions") == CommandResult { stdout: filled }
    expect run_command("lab.md code --solutions -o out.md") == CommandResult {}
    expect read_file("out.md") == filled
    expect run_command("lab.md code --solutions -o out.md --check") == CommandResult {}
    expect run_command("lab.md code -o out.md --check")
      == CommandResult { exit_code: 1, stderr: "excerpts: out.md is out of date\n" }
  })
}

const solved = "int a;\nint b; // @@solution(b) @@end(b)\n"
const starter = "int a;\n// Your code here.\n"

test "a starter is printed, saved and checked" with scenarios {
  with_tool(() => {
    command = "--starter lab1/a.c code"
    write_file("code/lab1/a.c", solved)
    expect run_command(command) == CommandResult { stdout: starter }
    expect run_command("{command} --check") == CommandResult {}
    expect run_command("{command} -o a.c --check")
      == CommandResult { exit_code: 1, stderr: "excerpts: a.c hasn't been made yet\n" }
    expect run_command("{command} -o a.c") == CommandResult {}
    expect run_command("{command} -o a.c --check") == CommandResult {}
    write_file("code/lab1/a.c", "\n" + solved)
    expect run_command("{command} -o a.c --check")
      == CommandResult { exit_code: 1, stderr: "excerpts: a.c is out of date\n" }
    expect read_file("a.c") == starter
  })
}

test "a source with a mistake has no starter, and exits with 1" with scenarios {
  options = each("", " --check", " -o a.c")
  with_tool(() => {
    write_file("code/lab1/a.c", "int a; // @@solution(a)\n")
    expect run_command("--starter lab1/a.c code{options}")
      == CommandResult { exit_code: 1, stderr: "lab1/a.c:1: @@solution(a) has no @@end\n" }
    expect read_file("a.c") is none
  })
}

test "a starter that can't be asked for exits with 2, and leaves its source alone" with scenarios {
  (arguments, message) = each(
    ("gone.c code", "can't read gone.c: code/gone.c: no such file or folder"),
    ("../secret.c code", "can't read ../secret.c: name it from the sources folder"),
    ("lab.md .", "lab.md isn't named like a C, C++ or Python file"),
    ("lab1/a.c code -o code/lab1/a.c", "can't read lab1/a.c: --out would overwrite it"),
    ("lab1/a.c code --solutions", "a starter has no solutions"),
    ("lab1/a.c lab.md code", "expected HANDOUT SOURCES, or --starter FILE SOURCES"),
  )
  with_tool(() => {
    result = run_command("--starter {arguments}")
    expect result.exit_code == 2 and result.stdout == ""
    expect result.stderr.starts_with("excerpts: {message}")
    expect read_file("code/lab1/a.c") == source
  })
}

test "whatever fails, the saved starter is the old one or the new one" with scenarios {
  with_tool(() => {
    write_file("a.c", "last term's")
    check_all_or_nothing("--starter lab1/a.c code -o a.c")
  })
}

test "a source that only an answer names isn't overwritten by the students' edition"
    with scenarios {
  with_tool(() => {
    write_file("lab.md", "@@answer(a)\n{handout}@@end(a)\n")
    expect run_command("lab.md code -o code/lab1/a.c").exit_code == 1
    expect read_file("code/lab1/a.c") == source
  })
}
