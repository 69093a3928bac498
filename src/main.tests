// These tests run the real main on a simulated machine.
import server/scenarios { CommandResult, becomes_true, run_command, start_command, write_file }

fn with_tool(scene: fn()) {
  scenarios.run(main, autostart: false, files: [("page", "The sea\n.\nsleeps.\n")], scene)
}

test "a paste ends at a lone full stop, and a file doesn't" with scenarios {
  with_tool(() => {
    expect run_command("", input: "The sea\n.\nsleeps.\n").stdout.contains("1 | The sea\n\n")
    expect run_command("page").stdout.contains("1 | The sea\n2 | .\n3 | sleeps.\n")
  })
}

test "a page that can't be used is refused" with scenarios {
  with_tool(() => {
    write_file("blank", " ... \n")
    write_file("latin1", [u8('c'), 'a', 'f', 0xe9])
    expect run_command("blank")
      == CommandResult { exit_code: 1, stderr: "comb: the page has no words\n" }
    expect run_command("latin1")
      == CommandResult { exit_code: 1, stderr: "comb: the page isn't UTF-8 text\n" }
    expect run_command("x")
      == CommandResult { exit_code: 2, stderr: "comb: \"x\": no such file or folder\n" }
  })
}

test "only a terminal's limit on a line is held against a paste" with scenarios {
  with_tool(() => {
    expect run_command("", input: "{"rain falls".pad_end(4095)}\n.\n").exit_code == 0
  })
}

test "each line is answered as it's typed, and the program ends with the poem" with scenarios {
  with_tool(() => {
    write_file("longer", "The cold sea, far off, remembers the moon.")
    comb = start_command("longer")
    comb.type_text("keep sea\n")
    expect becomes_true(1s, () => comb.stdout().contains("[sea]"))

    comb.type_text("done\n")
    expect comb.wait_for_exit(1s) == 0
    expect comb.stdout().contains("The poem:")
  })
}

test "indents, tabs and blank lines hold each word in place, from input to output" with scenarios {
  with_tool(() => {
    text = "\n   most  cold rain,\r\n\n\tso to speak, falls\n\n"
    write_file("indented", text)
    moves = "keep most rain falls\ndone\n"
    output = if each(true, false) {
      run_command("indented", input: moves).stdout
    } else {
      run_command("", input: "{text}.\n{moves}").stdout
    }

    expect output.ends_with("""
      The poem:

          most rain
          falls

      --------------------------

         most       rain

                           falls

      --------------------------


      """)
  })
}

test "quit and the end of the input both leave without a poem" with scenarios {
  with_tool(() => {
    ended = run_command("page", input: "\n")
    expect ended.exit_code == 0 and not ended.stdout.contains("The poem:")
    expect run_command("page", input: "quit\nchoose 1\n") == ended
  })
}
