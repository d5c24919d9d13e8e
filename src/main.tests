// These tests run the real main on a simulated machine.
import server/scenarios { run_command }

fn with_program(scene: fn()) { scenarios.run(main, autostart: false, scene) }

test "the game ends at quit, or when its input does" with scenarios {
  with_program(() => {
    ended = run_command("--seed 1")
    expect ended.exit_code == 0
      and ended.stdout.starts_with("THE WRONG HEAD  (--beasts 3 --seed 1)\n")
    quit = run_command("--seed 1", input: "\r\nquit\r\nlook\r\n")
    expect quit.exit_code == 0 and quit.stdout == "{ended.stdout}The museum opens as it is.\n\n"
  })
}

test "the first line says how to play a random puzzle again" with scenarios {
  with_program(() => {
    first = run_command("--beasts 4").stdout
    options = first.lines()[0].trim_prefix("THE WRONG HEAD  (").trim_suffix(")")
    expect run_command(options).stdout == first
  })
}

test "an option that's out of range is refused" with scenarios {
  with_program(() => {
    for options in ["--beasts 2", "--beasts 7", "--seed -1", "--seed 4294967296"] {
      refused = run_command(options)
      expect refused.exit_code == 2 and refused.stdout == ""
    }
  })
}
