// These tests run the real main on a simulated machine.
import server/scenarios { run_command }

test "it plays until quit, and reads no further" with scenarios {
  scenarios.run(main, autostart: false, () => {
    result = run_command("", input: "strike bass 4 1\r\nstrike snare 6 3\nquit\nhelp\n")
    expect result.exit_code == 0 and result.stderr == ""
    expect result.stdout.starts_with("WHEELS FOR THE BAND ORGAN\n")
    expect result.stdout.ends_with("for another tune.\n\nThe organ winds down. Good night!\n\n")
  })
}

test "the end of input ends the game, and an unknown option is refused" with scenarios {
  scenarios.run(main, autostart: false, () => {
    result = run_command("", input: "undo")
    expect result.exit_code == 0 and result.stdout.ends_with("There's nothing to undo.\n\n")
    expect run_command("--loud").exit_code == 2
  })
}

test "every reply is printed whole and in order" with scenarios {
  scenarios.run(main, autostart: false, () => {
    lines: List<Text> = ["tune 10", "s b 3 1", "hint", "hint", "dance", "fold bass 7", "help"]
    var game = Game.new(), expected = game.welcome().join("\n") + "\n\n"
    for line in lines { expected.add(game.respond(line).join("\n") + "\n\n") }
    expect run_command("", input: lines.join("\n")).stdout == expected
  })
}
