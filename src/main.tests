// These tests run the real main on a simulated machine.
import server/scenarios { run_command }

test "a seed plays the same game again, and the end of the input quits" with scenarios {
  scenarios.run(main, autostart: false, () => {
    played = run_command("--seed 3", input: "pinch kettle, go\r\ngo")
    expect (played.exit_code, played.stderr) == (0, "")
    expect played.stdout.contains("Flood 1 of 7, week 3")
    expect played.stdout.ends_with("admitting nothing.\n")
    expect run_command("--seed 3", input: "p ket, g\ng\nquit\ngo\n") == played
  })
}

test "each game without a seed is on a new river, whose number plays it again" with scenarios {
  scenarios.run(main, autostart: false, () => {
    played = run_command("", input: "leave\n")
    expect run_command("", input: "leave\n") != played

    (_, some(rest)) =
      played.stdout.replace("\n", " ").cut_text("river number ") else panic("no seed")
    expect run_command("--seed {rest.cut('.').0}", input: "leave\n") == played
  })
}

test "the README's first flood prints the diary that it shows" with scenarios {
  scenarios.run(main, autostart: false, () => {
    played = run_command("--seed 3", input: "pinch kettle, go\nwait 5\nwedge kettle kapok, leave\n")
    expect played.stdout.replace("\n    ", "\n").contains("""
      Found my kettle 5 metres up the kapok tree. Stood beneath it until
      teatime, and for some while after.

      THEORY OF KETTLES, No. 1: Steam rises. A kettle, being steeped in the
      habit, will in time rise also, and may lead other objects astray. Our
      pilot, Dona Inez, says that it is the river. I explained that the river is
      down there.
      """)
    expect played.stdout.contains("300  glee this year, and 300 in all")
  })
}

test "a bad option is refused" with scenarios {
  scenarios.run(main, autostart: false, () => {
    expect run_command("--seed kettle").exit_code == 2
    expect run_command("--help").stdout.contains("--seed")
  })
}
