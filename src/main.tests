// These tests run the real main on a simulated machine.
import server/scenarios { CommandResult, run_command }

const readme: [u8] = embed "../README.md"

fn with_tool(scene: fn()) { scenarios.run(main, autostart: false, scene) }

test "the command line chooses the setup" with scenarios {
  with_tool(() => {
    expect run_command("").stdout.contains("Heap: 1 2 2 2 3 and 4 5 (Strong only)\n")
    expect run_command("porch heap=2,2").stdout.contains("Heap: 2 2\n")
    expect run_command("garden beaks=1,2") == CommandResult {
      exit_code: 2,
      stderr: "crows: Long's beak has to be longer than Strong's.\n",
    }

    expect run_command("porch lifts=5,5")
      == CommandResult { exit_code: 2, stderr: "crows: Strong has to lift more than Long.\n" }

    expect run_command("--play strong porch").stdout.ends_with("Your move, Strong.\n")
    expect run_command("--play both porch").stdout.ends_with("Long to move.\n")
    expect run_command("--help").stdout.contains("usage")
  })
}

test "it reads lines until quit, or until the input ends" with scenarios {
  with_tool(() => {
    stopped = run_command("porch", input: "1a\r\nquit\nrules\n")
    expect stopped.exit_code == 0 and stopped.stdout.contains("Long drops 1 in a.")
    expect not stopped.stdout.contains("take turns")

    ended = run_command("porch", input: concat([[u8(0xff)], "\nhelp"]))
    expect ended.exit_code == 0 and ended.stdout.contains("I don't understand that.")
    expect ended.stdout.ends_with("board, rules, help, quit\n")
  })
}

test "it greets the player, and exit leaves as quit does" with scenarios {
  with_tool(() => {
    opened = run_command("--play strong porch")
    expect opened.stdout.starts_with("""
      Crows at the Pitchers
      Type 2b to drop a pebble of size 2 in pitcher b, and b to drink from it.
      Type rules to learn the game, handicap to make it fair, or help for all the commands.

      New game: pitchers=1x7:4,2x7:6 heap=1,1,2,3,5
      You're Strong and I'm Long. I've solved this setup, and I'll win by at least 1.
      1. Long drops 2 in b.
      """)
    expect run_command("--play strong porch", input: "exit\nrules\n") == opened
  })
}

test "the example in README.md runs as shown" with scenarios {
  with_tool(() => {
    (_, some(rest)) =
      readme.utf8_lossy().cut_text("```\n$ tmp/main ") else panic("it has an example")
    lines = rest.cut_text("```").0.lines()
    typed = lines[1..].filter_map(line => line.strip_prefix("> "))
    shown = lines[1..].filter(line => not line.starts_with("> "))

    // The default side comes first, or run_command would take the setup's words for variables.
    expect run_command("--play long {lines[0]}", input: typed.join("\n"))
      == CommandResult { exit_code: 0, stdout: shown.join("\n") + "\n" }
  })
}
