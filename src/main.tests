// These tests run the real main on a simulated machine.
import server/scenarios {
  CommandResult, check_all_or_nothing, check_concurrent, read_file, run_command, start_command,
  write_file,
}

const source = "int a;\nint b; // @@begin(b) @@end(b)\n"
const handout = "Look:\n@@excerpt(lab1/a.c, b)\n"
const filled = "Look:\n```c\nlab1/a.c\n  : ... line 1 skipped ...\n2 | int b;\n```\n"

fn with_tool(scene: fn()) {
  scenarios.run(
    main,
    autostart: false,
    files: [("lab.md", handout), ("code/lab1/a.c", source), ("secret.c", "int key;\n")],
    scene,
  )
}

test "the filled handout is printed" with scenarios {
  with_tool(() => {
    expect run_command("lab.md code") == CommandResult { stdout: filled }
  })
}

test "a handout with a mistake prints nothing but the mistake" with scenarios {
  with_tool(() => {
    write_file("lab.md", handout + "@@excerpt(gone.c)\n")
    expect run_command("lab.md code") == CommandResult {
      exit_code: 1,
      stderr: "lab.md:3: can't read gone.c: code/gone.c: no such file or folder\n",
    }
  })
}

test "a handout can't name a file outside the sources" with scenarios {
  file = each("../secret.c", "/secret.c", "./lab1/a.c")
  with_tool(() => {
    write_file("lab.md", "@@excerpt({file})")
    expect run_command("lab.md code") == CommandResult {
      exit_code: 1,
      stderr: "lab.md:1: can't read {file}: name it from the sources folder, without . or ..\n",
    }
  })
}

test "a wrong command line exits with 2" with scenarios {
  with_tool(() => {
    expect run_command("x.md code")
      == CommandResult { exit_code: 2, stderr: "excerpts: x.md: no such file or folder\n" }
    expect run_command("lab.md").exit_code == 2
    expect run_command("--help").stdout.contains("usage")
  })
}

test "a reader that goes away ends the tool with 141" with scenarios {
  with_tool(() => {
    process = start_command("lab.md code")
    process.close_output()
    expect process.wait_for_exit(1m) == 141
  })
}

test "--out saves the handout, and a mistake leaves the saved one as it was" with scenarios {
  with_tool(() => {
    expect run_command("lab.md code -o out.md") == CommandResult {}
    expect read_file("out.md") == filled
    write_file("code/lab1/a.c", "int a;\n")
    expect run_command("lab.md code -o out.md") == CommandResult {
      exit_code: 1,
      stderr: "lab.md:2: lab1/a.c has no region b (it has none)\n",
    }

    expect read_file("out.md") == filled
  })
}

test "--check notices when the sources have drifted from the saved handout" with scenarios {
  with_tool(() => {
    check = "lab.md code -o out.md --check"
    expect run_command("lab.md code --check") == CommandResult {}
    expect run_command(check)
      == CommandResult { exit_code: 1, stderr: "excerpts: out.md hasn't been made yet\n" }
    write_file("out.md", filled)
    expect run_command(check) == CommandResult {}
    write_file("code/lab1/a.c", "\n" + source)
    expect run_command(check)
      == CommandResult { exit_code: 1, stderr: "excerpts: out.md is out of date\n" }
    expect read_file("out.md") == filled
  })
}

test "an input is never overwritten" with scenarios {
  with_tool(() => {
    expect run_command("lab.md code -o ./lab.md")
      == CommandResult { exit_code: 2, stderr: "excerpts: --out would overwrite the handout\n" }
    expect run_command("lab.md code -o code/lab1/a.c") == CommandResult {
      exit_code: 1,
      stderr: "lab.md:2: can't read lab1/a.c: --out would overwrite it\n",
    }

    expect read_file("lab.md") == handout
    expect read_file("code/lab1/a.c") == source
  })
}

test "whatever fails, the saved handout is the old one or the new one" with scenarios {
  with_tool(() => {
    write_file("out.md", "last term's")
    check_all_or_nothing("lab.md code -o out.md")
  })
}

test "two runs at once act as if one ran after the other" with scenarios {
  second = each("lab.md code -o out.md", "lab.md code -o out.md --check")
  with_tool(() => check_concurrent("lab.md code -o out.md", second))
}

test "a handout that would mislead is never printed, saved or passed by --check" with scenarios {
  (prose, code, place) = each(
    ("1. Run:\n   ```\n\n{handout}\n   ```\n", copy source, "lab.md:2: "),
    ("Wire it. <!-- check ->\n\n{handout}\nPB5 --> LED\n", copy source, "lab.md:1: "),
    (copy handout, "// --\\ @@begin(b)\nint b; // @@end(b)\n", "lab1/a.c:1: "),
  )
  options = each("", " --check", " -o out.md")
  with_tool(() => {
    write_file("lab.md", prose)
    write_file("code/lab1/a.c", code)
    result = run_command("lab.md code{options}")
    expect result.exit_code == 1 and result.stdout == "" and result.stderr.starts_with(place)
    expect read_file("out.md") is none
  })
}

test "solutions are printed, saved and checked only with --solutions" with scenarios {
  with_tool(() => {
    write_file("code/lab1/a.c", source.replace("@@begin", "@@solution"))
    held_back = filled.replace("2 | int b;", "  : ... line 2 is yours to write ...")
    expect run_command("lab.md code") == CommandResult { stdout: held_back }
    expect run_command("lab.md code --solutions") == CommandResult { stdout: filled }
    expect run_command("lab.md code --solutions -o out.md") == CommandResult {}
    expect read_file("out.md") == filled
    expect run_command("lab.md code --solutions -o out.md --check") == CommandResult {}
    expect run_command("lab.md code -o out.md --check")
      == CommandResult { exit_code: 1, stderr: "excerpts: out.md is out of date\n" }
  })
}
