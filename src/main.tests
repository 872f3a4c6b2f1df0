// These tests run the real main on a simulated machine.
import server/scenarios { run_command }

test "a seed plays the same game again, and the end of the input quits" with scenarios {
  scenarios.run(main, autostart: false, () => {
    played = run_command("--seed 3", input: "pinch kettle, go\r\ngo")
    expect (played.exit_code, played.stderr) == (0, "")
    expect played.stdout.contains("Flood 1 of 7, week 3")
    expect played.stdout.ends_with("admitting nothing.\n")
    expect run_command("--seed 3", input: "p ket, g\ng\nquit\ngo\n") == played
  })
}

test "each game without a seed is on a new river, whose number plays it again" with scenarios {
  scenarios.run(main, autostart: false, () => {
    played = run_command("", input: "leave\n")
    expect run_command("", input: "leave\n") != played

    (_, some(rest)) =
      played.stdout.replace("\n", " ").cut_text("river number ") else panic("no seed")
    expect run_command("--seed {rest.cut('.').0}", input: "leave\n") == played
  })
}

test "a bad option is refused" with scenarios {
  scenarios.run(main, autostart: false, () => {
    expect run_command("--seed kettle").exit_code == 2
    expect run_command("--help").stdout.contains("--seed")
  })
}
