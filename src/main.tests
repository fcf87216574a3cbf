// These tests run the real main on a simulated machine.
import server/scenarios { becomes_true, run_command, start_command }

fn with_game(scene: fn()) { scenarios.run(main, autostart: false, scene) }

test "each line is answered before the next is read" with scenarios {
  with_game(() => {
    process = start_command("--evening 1")
    expect becomes_true(1s, () => process.stdout().ends_with("land at 17:40.]\n"))
    process.type_text("wait 5\n")
    expect becomes_true(1s, () => process.stdout().ends_with("land at 17:45.]\n"))
    process.type_text("quit\n")
    expect process.wait_for_exit(1s) == 0
  })
}

test "the end of input leaves the game" with scenarios {
  with_game(() => {
    result = run_command("", input: "say keep\r\nsay Grüße, \"Mum\"\nwait until 18:05")
    expect result.exit_code == 0
    expect result.stdout.contains("mantelpiece")
    expect result.stdout.contains("You take out the earpiece.")
  })
}

test "an evening can be played again by its number" with scenarios {
  with_game(() => {
    expect run_command("-e 42", input: "sleep") == run_command("--evening 42", input: "sleep")
    expect run_command("-e 42", input: "sleep") != run_command("--evening 43", input: "sleep")
    expect run_command("--evening 0").exit_code == 2
    expect run_command("--evening 1000").exit_code == 2
  })
}

test "with no number, the evening is drawn at random" with scenarios {
  with_game(() => {
    openings = List.filled_by(8, _ => run_command("").stdout)
    expect Set.of(openings).size > 1
  })
}

test "every page is printed whole and in order, and nothing after the ending" with scenarios {
  typed = ["say keep", "go bunk", "unpack", "notes", "wait 45", "recall", "say tin", "wait 300"]
  (new_game, opening) = Game.start(7)
  var session = new_game, pages: List<Text> = [opening.text()]
  for line in typed { pages.push(session.play(command.parse(line)).text()) }

  with_game(() => {
    expect run_command("-e 7", input: "{typed.join("\n")}\nlook\n").stdout == pages.join("\n")
  })
}
