// These tests run the real main on a simulated machine.
import server/scenarios { CommandResult, run_command }

fn with_tool(scene: fn()) { scenarios.run(main, autostart: false, scene) }

fn output_of(arguments: Str) -> Text {
  result = run_command(arguments)
  expect result.exit_code == 0 and result.stderr == ""
  result.stdout
}

test "a rush prints confirmations, reversals and the time saved" with scenarios {
  with_tool(() => {
    output = output_of("")
    expect output.count(" confirms ") == 3 * 12
    expect output.count("POUR") + output.count("SOLD OUT") / 3 == 12
    expect output.contains(" reverses ") and output.contains("time saved")
    expect output_of("--seed 1") == output and output_of("--seed 2") != output
  })
}

test "tickets that cross are reversed only if they compete" with scenarios {
  with_tool(() => {
    expect output_of("latte tea --gap 0s --screen 2").count(" reverses ") == 0
    expect output_of("latte cocoa --gap 0s --screen 2").count(" reverses ") == 2
  })
}

test "listed drinks are all poured unless the stock is lowered" with scenarios {
  with_tool(() => {
    expect output_of("latte latte latte").count("POUR") == 3
    expect output_of("latte latte latte --stock milk=5").count("POUR") == 2
  })
}

test "options choose what's shown" with scenarios {
  with_tool(() => {
    expect output_of("tea").count(" plans ") == 0
    expect output_of("tea --plans --screen 1").count(" plans ") == 1
    expect output_of("--quiet --stations 5").lines().size == 7
    expect output_of("--tickets 0").ends_with("No drinks were poured.\n")
  })
}

table Misuse     | arguments: Str            | complaint: Str {
  no_stations    | "--stations 0"            | "--stations"
  unknown_drink  | "beer"                    | "DRINK"
  negative_delay | "--delay=-1s"             | "--delay"
  negative_stock | "--stock milk=-1"         | "--stock"
  machine        | "--stock kettle=1"        | "not machines"
  both           | "tea --tickets 2"         | "either"
  screen         | "--screen 4"              | "--screen is above"
  endless        | "--tickets 1000000000000" | "fit in a year"
}

test "a wrong command line is refused before anything runs" (misuse: Misuse) with scenarios {
  with_tool(() => {
    CommandResult { exit_code, stdout, stderr } = run_command(misuse.arguments)
    expect exit_code == 2 and stdout == "" and stderr.contains(misuse.complaint)
  })
}
