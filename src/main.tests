// These tests run the real main on a simulated machine.
import server/scenarios { CommandResult, becomes_true, run_command, start_command, write_file }
import ./samples { harbour }

fn with_tool(scene: fn()) {
  scenarios.run(main, autostart: false, files: [("page", "The sea\n.\nsleeps.\n")], scene)
}

test "a paste ends at a lone full stop, and a file doesn't" with scenarios {
  with_tool(() => {
    expect run_command("", input: "The sea\n.\nsleeps.\n").stdout.contains("1 | The sea\n\n")
    expect run_command("page").stdout.contains("1 | The sea\n2 | .\n3 | sleeps.\n")
  })
}

test "a page that can't be used is refused" with scenarios {
  with_tool(() => {
    write_file("blank", " ... \n")
    write_file("latin1", [u8('c'), 'a', 'f', 0xe9])
    expect run_command("blank")
      == CommandResult { exit_code: 1, stderr: "comb: the page has no words\n" }
    expect run_command("latin1")
      == CommandResult { exit_code: 1, stderr: "comb: the page isn't UTF-8 text\n" }
    expect run_command("x")
      == CommandResult { exit_code: 2, stderr: "comb: \"x\": no such file or folder\n" }
  })
}

test "only a terminal's limit on a line is held against a paste" with scenarios {
  with_tool(() => {
    expect run_command("", input: "{"rain falls".pad_end(4095)}\n.\n").exit_code == 0
  })
}

test "each line is answered as it's typed, and the program ends with the poem" with scenarios {
  with_tool(() => {
    write_file("longer", "The cold sea, far off, remembers the moon.")
    comb = start_command("longer")
    comb.type_text("keep sea\n")
    expect becomes_true(1s, () => comb.stdout().contains("[sea]"))

    comb.type_text("done\n")
    expect comb.wait_for_exit(1s) == 0
    expect comb.stdout().contains("The poem:")
  })
}

test "indents, tabs and blank lines hold each word in place, from input to output" with scenarios {
  with_tool(() => {
    text = "\n   most  cold rain,\r\n\n\tso to speak, falls\n\n"
    write_file("indented", text)
    moves = "keep most rain falls\ndone\n"
    output = if each(true, false) {
      run_command("indented", input: moves).stdout
    } else {
      run_command("", input: "{text}.\n{moves}").stdout
    }

    expect output.ends_with("""
      The poem:

          most rain
          falls

      --------------------------

         most       rain

                           falls

      --------------------------


      """)
  })
}

test "quit and the end of the input both leave without a poem" with scenarios {
  with_tool(() => {
    ended = run_command("page", input: "\n")
    expect ended.exit_code == 0 and not ended.stdout.contains("The poem:")
    expect run_command("page", input: "quit\nchoose 1\n") == ended
  })
}

const one_line = "The old sea holds a boat, an island, the stones, and we remember the darkness."

// All that's printed in a game, which is the same for a file and for a paste.
fn play(options: Str, prose: Str, moves: Str = "") -> Text {
  write_file("prose", prose)
  game = run_command("{options} prose", input: moves)
  expect game.exit_code == 0

  pasted = run_command(options, input: "{prose.trim_suffix("\n")}\n.\n{moves}")
  expect pasted.stdout.cut('\n').1 == game.stdout
  game.stdout
}

const readme: Str = embed "../README.md"

test "README.md's short game prints what it shows" with scenarios {
  with_tool(() => {
    // Its shell lines quote just the page and the moves.
    shell = readme.split_text("```").list()[1].replace(`\n`, "\n")
    [_, prose, _, moves, _] = shell.split('\'').list() else panic("no page and moves")
    expect readme.contains("```text{play("", prose, moves).trim_end()}\n```")
  })
}

test "a game that ends by itself has the suggestion's lines, and can't be undone" with scenarios {
  with_tool(() => {
    expect play("", "We\nsleep. Rain\nfalls.\n", "keep @1-3\nundo\n") == """

      1 | We
      2 | sleep. Rain
      3 | falls.

      I can see:
        1. still, close         We sleep // Rain falls

      Begin with a few words that you like: keep WORD... (or type help).


      The poem:

          We sleep

          Rain falls

      -----------
      We
      sleep  Rain
      falls
      -----------


      """
  })
}

// Whether these lines, numbered from 1, are the whole page that the game begins with.
fn opens_with(game: Str, lines: [Str]) -> Bool {
  numbered = List.filled_by(lines.size, at => Text("{at + 1} | {lines[at]}".trim_end()))
  game.starts_with("\n{numbered.join("\n")}\n\n")
}

test "--width folds a long line of a file or a paste" with scenarios {
  with_tool(() => {
    expect opens_with(play("--width 24", one_line), [
      "The old sea holds a",
      "boat, an island, the",
      "stones, and we remember",
      "the darkness.",
    ])
    expect opens_with(play("--width 25", one_line), [
      "The old sea holds a boat,",
      "an island, the stones,",
      "and we remember the",
      "darkness.",
    ])
    expect opens_with(play("", one_line), [one_line])
  })
}

test "the poem's lines and the emptied page go by the folded page" with scenarios {
  with_tool(() => {
    game = play("--width 24", one_line, "keep The#1 sea holds a boat\n{each("done", "draft")}\n")
    expect game.contains("""
      :

          The sea holds a
          boat

      -----------------------
      The     sea holds a
      boat


      -----------------------
      """)
  })
}

test "line numbers go by the folded page" with scenarios {
  with_tool(() => {
    game = play("--width 24", one_line, "keep the\nstrike @5\nstrike @2\n")
    for place in ["The#1 on line 1:", "the#2 on line 2:", "the#3 on line 4:"] {
      expect game.contains(place)
    }

    expect game.contains("\"@5\" isn't within lines 1 to 4.")
    expect game.contains("""
      1 | The old sea holds a
      2 | ····, ·· ······, ···
      3 | stones, and we [remember]
      4 | the darkness.
      """)
  })
}

test "folding keeps the first indent, blank lines and short lines" with scenarios {
  with_tool(() => {
    expect opens_with(play("--width 22", "\tThe sea holds   a boat.\n\nRain falls.\nWe sleep."), [
      "        The sea holds",
      "a boat.",
      "",
      "Rain falls.",
      "We sleep.",
    ])
  })
}

test "the width is in screen columns, and holds for a line with no space" with scenarios {
  with_tool(() => {
    cafe = each("café", "cafe\u{301}")
    prose = "The 海 holds a {cafe} boat.\n{"*".repeat(25)}"
    expect opens_with(play("--width 19", prose), [
      "The 海 holds a {cafe}",
      "boat.",
      "*".repeat(19),
      "*".repeat(6),
    ])
    expect opens_with(play("--width 18", prose), [
      "The 海 holds a",
      "{cafe} boat.",
      "*".repeat(18),
      "*".repeat(7),
    ])
  })
}

test "a word that's hyphenated across lines stays whole when its line is folded" with scenarios {
  with_tool(() => {
    prose = "The old sea holds a boat, and we remem-\nber the darkness."
    game = play("--width 20", prose, "keep remember\n")
    expect opens_with(game, ["The old sea holds a", "boat, and we remem-", "ber the darkness."])
    expect game.lines().any(line => line.starts_with("2 | ") and line.ends_with(" [remem-]"))
    expect game.contains("\n3 | [ber] ")
  })
}

test "--width changes nothing if every line fits" with scenarios {
  with_tool(() => {
    write_file("harbour", harbour)
    moves = "keep mother winter\nstrike kept\nchoose 1\n"
    game = run_command("harbour", input: moves)
    expect game.stdout.contains("The poem:")
    expect run_command("--width 69 harbour", input: moves) == game
  })
}

test "a width that isn't a whole number from 10 up is refused before any prose" with scenarios {
  with_tool(() => {
    (width, message) = each(
      (each("9", "0", "-10"), "--width: must be 10 or more"),
      (each("wide", "10.5"), "--width has to be an integer"),
      ("", "--width needs a value after it: N"),
    )
    expect run_command("{each("page", "missing", "")} --width {width}", input: one_line)
      == CommandResult { exit_code: 2, stderr: "comb: {message} (see --help)\n" }
  })
}

test "a width that's too large for a 64-bit integer is refused as out of range" with scenarios {
  with_tool(() => {
    refused = run_command("--width 9223372036854775808 page")
    expect refused.exit_code == 2 and refused.stdout == "" and refused.stderr.contains("range")
  })
}

test "the least width is 10, as --help says" with scenarios {
  with_tool(() => {
    expect opens_with(play("--width 10", "The old sea"), ["The old", "sea"])
    expect run_command("--help").stdout
      .contains("--width N  fold lines that are wider than N columns; N is 10 or more")
  })
}
