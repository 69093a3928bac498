// These tests run the real main on a simulated machine.
import server/scenarios { CommandResult, run_command, write_file }

fn with_tool(scene: fn()) {
  scenarios.run(main, autostart: false, files: [("page", "The sea\n.\nsleeps.\n")], scene)
}

test "a paste ends at a lone full stop, and a file doesn't" with scenarios {
  with_tool(() => {
    expect not run_command("", input: "The sea\n.\nsleeps.\n").stdout.contains("The sea\n.")
    expect run_command("page").stdout.contains("sleeps.")
  })
}

test "a page that can't be used is refused" with scenarios {
  with_tool(() => {
    write_file("blank", " ... \n")
    write_file("latin1", [u8('c'), 'a', 'f', 0xe9])
    expect run_command("blank")
      == CommandResult { exit_code: 1, stderr: "comb: the page has no words\n" }
    expect run_command("latin1")
      == CommandResult { exit_code: 1, stderr: "comb: the page isn't UTF-8 text\n" }
    expect run_command("x")
      == CommandResult { exit_code: 2, stderr: "comb: \"x\": no such file or folder\n" }
  })
}
