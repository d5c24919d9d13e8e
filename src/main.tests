// These tests run the real main on a simulated machine.
import random
import server/scenarios { run_command }
import ./models/screen
import ./models/solver

fn with_program(scene: fn()) { scenarios.run(main, autostart: false, scene) }

test "the game ends at quit, or when its input does" with scenarios {
  with_program(() => {
    ended = run_command("--seed 1")
    expect ended.exit_code == 0
      and ended.stdout.starts_with("THE WRONG HEAD  (--beasts 3 --seed 1)\n")
    quit = run_command("--seed 1", input: "\r\nquit\r\nlook\r\n")
    expect quit.exit_code == 0 and quit.stdout == "{ended.stdout}The museum opens as it is.\n\n"
  })
}

test "the first line says how to play a random puzzle again" with scenarios {
  with_program(() => {
    first = run_command("--beasts 4").stdout
    options = first.lines()[0].trim_prefix("THE WRONG HEAD  (").trim_suffix(")")
    expect run_command(options).stdout == first
  })
}

test "an option that's out of range is refused" with scenarios {
  with_program(() => {
    for options in ["--beasts 2", "--beasts 7", "--seed -1", "--seed 4294967296"] {
      refused = run_command(options)
      expect refused.exit_code == 2 and refused.stdout == ""
    }
  })
}

// Any solution should win, so `choice` picks one.
fn win_from_the_screen(seed: u32, count: BeastCount, choice: u16) {
  options = "--beasts {count} --seed {seed}"
  seen = screen.read(run_command(options).stdout.lines().map(line => Text(line)))
  var choices = solver.candidates(seen), rng = random.new(choice)
  for edit each in choices { rng.shuffle(edit each) }
  solution = solver.solve(choices) else panic("the screen allows no solution")

  at = seen.parts.find("skull") else panic("no skulls")
  skulls = solution.map(skeleton => skeleton[at])
  for stand, skull in skulls {
    var with_another_head = copy choices
    with_another_head[stand].retain(skeleton => skeleton[at] != skull)
    expect solver.solve(with_another_head) is none
  }

  expect any stand, skull in skulls { seen.bones[skull - 1].letter != seen.species[stand].letter }

  var ending = "Every skeleton passes, and every beast has its own head.\n"
  for stand, skull in skulls {
    ending.add(
      "  The {seen.species[stand].name} was {screen.words(seen.bones[skull - 1].name)[0]}.\n"
    )
  }

  ending.add("You restored the hall in {2 * seen.bones.size} moves.\n\n")
  typed = solver.commands(seen, solution) + ["undo"]
  played = run_command(options, input: typed.join("\n"))
  expect played.exit_code == 0 and played.stdout.ends_with(ending)
}

test "the screen alone settles every skull, and is enough to win" (
  seed: u32,
  count: BeastCount,
  choice: u16,
) with scenarios {
  with_program(() => win_from_the_screen(seed, count, choice))
}

test "the screen settles a skull whose rival misses by less than a centimeter" with scenarios {
  (seed, count) = each((87, 3), (80, 4), (2, 5), (61, 6))
  with_program(() => win_from_the_screen(u32(seed), count, 0))
}

test "a struck pair doesn't stop a win, which ends with the requests for help" with scenarios {
  var typed: List<Text> = ["peek", "why 9 A", "why 9 D", "hint", "strike 9 A", "sheet"]
  (on_a, on_b) = ([2, 5, 9, 11, 14, 16, 19, 24], [3, 4, 7, 12, 15, 18, 20, 22])
  for bone in 1..=24 { typed.push("detach {bone}") }
  for bone in 1..=24 {
    letter = if on_a.has(bone) { "A" } else if on_b.has(bone) { "B" } else { "C" }
    typed.push("attach {bone} to {letter}")
  }

  with_program(() => {
    played = run_command("--seed 5", input: typed.join("\n"))
    expect played.stdout.ends_with("in 48 moves.\nYou asked for help 3 times.\n\n")
  })
}

const readme: [u8] = embed "../README.md"

test "the README's game runs as shown" with scenarios {
  section = readme.utf8_lossy().split_text("\n## ").list()[1].lines().map(line => Text(line))
  expect section[1].starts_with("Run `tmp/main --seed 2`.")
  shown = section.filter_map(line => Text(try line.strip_prefix("    ")))
  with_program(() => {
    typed = ["measure skull", "why 7 A", "swap 7 9"]
    expect typed.all(command => section.any(line => line.contains("Type `{command}`")))
    printed =
      run_command("--seed 2", input: typed.join("\n")).stdout.lines().map(line => Text(line))
    var next = 0
    for line in shown {
      next += 1 + (printed[next..].find(line) else panic("not printed: {line}"))
    }

    expect printed[next..] == [""]
  })
}
