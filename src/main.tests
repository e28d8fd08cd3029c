// These tests run the real main on a simulated machine.
import server/scenarios { CommandResult, run_command, write_file }

fn with_tool(scene: fn()) { scenarios.run(main, autostart: false, scene) }

fn output_of(arguments: Str) -> Text {
  result = run_command(arguments)
  expect result.exit_code == 0 and result.stderr == ""
  result.stdout
}

test "a rush prints confirmations, reversals and the time saved" with scenarios {
  with_tool(() => {
    output = output_of("")
    expect output.count(" confirms ") == 3 * 12
    expect output.count("POUR") + output.count("SOLD OUT") / 3 == 12
    expect output.contains(" reverses ") and output.contains("time saved")
    expect output_of("--seed 1") == output and output_of("--seed 2") != output
  })
}

test "tickets that cross are reversed only if they compete" with scenarios {
  with_tool(() => {
    expect output_of("latte tea --gap 0s --screen 2").count(" reverses ") == 0
    expect output_of("latte cocoa --gap 0s --screen 2").count(" reverses ") == 2
  })
}

const last_milk: [u8] = embed "../test/last_milk.out"

test "the README's race for the last of the milk" with scenarios {
  with_tool(() => {
    output = output_of("latte latte tea --gap 0s --stock milk=2 --screen 2 --plans")
    expect output.bytes == last_milk
  })
}

test "listed drinks are all poured unless the stock is lowered" with scenarios {
  with_tool(() => {
    expect output_of("latte latte latte").count("POUR") == 3
    expect output_of("latte latte latte --stock milk=5").count("POUR") == 2
  })
}

test "options choose what's shown" with scenarios {
  with_tool(() => {
    expect output_of("tea").count(" plans ") == 0
    expect output_of("tea --plans --screen 1").count(" plans ") == 1
    expect output_of("--quiet --stations 5").lines().size == 7
    expect output_of("--tickets 0").ends_with("No drinks were poured.\n")
  })
}

test "when the leader is cut off, another takes over and every ticket is confirmed" with scenarios {
  with_tool(() => {
    output = output_of("--cut 1@500ms-5s --loss 20 --repeats 20")
    expect output.contains("station 2 is elected") or output.contains("station 3 is elected")
    expect output.count(" confirms ") == 3 * 12
  })
}

test "with no majority, nothing is poured or sold out, and the run fails" with scenarios {
  with_tool(() => {
    result = run_command("tea latte --stock milk=0 --gap 0s --loss 100 --plans")
    expect result.exit_code == 1
    expect result.stderr == "rush: gave up, with 2 of the tickets not confirmed at every station\n"
    expect result.stdout.lines().first_items(3) == [
      "  0.000s  station 1 plans    #1 tea         tea leaves 1, kettle 1",
      "  0.000s  station 2 plans    #2 latte       on hold for milk",
      "",
    ]
  })
}

table Misuse           | arguments: Str                   | complaint: Str {
  no_stations          | "--stations 0"                   | "--stations"
  too_many_stations    | "--stations 9223372036854775807" | "--stations"
  unknown_drink        | "beer"                           | "DRINK"
  negative_delay       | "--delay=-1s"                    | "--delay"
  negative_stock       | "--stock milk=-1"                | "--stock"
  machine              | "--stock kettle=1"               | "not machines"
  both                 | "tea --tickets 2"                | "either"
  screen               | "--screen 4"                     | "--screen is above"
  endless              | "--tickets 1000000000000"        | "fit in a year"
  loss                 | "--loss 101"                     | "--loss"
  cut_without_times    | "--cut 1"                        | "--cut needs"
  cut_without_stations | "--cut @1s-2s"                   | "--cut needs"
  cut_backward         | "--cut 1@2s-1s"                  | "--cut needs"
  cut_without_units    | "--cut 1@1-2"                    | "--cut needs"
  cut_of_station_0     | "--cut 0@1s-2s"                  | "doesn't exist"
  replay_and_drinks    | "--replay rush.txt tea"          | "--replay can't"
  replay_and_tickets   | "--replay rush.txt --tickets 0"  | "--replay can't"
  replay_and_gap       | "--replay rush.txt --gap 100ms"  | "--replay can't"
  missing_file         | "--replay rush.txt"              | "no such file"
  cut_of_station_4     | "--cut 1,4@1s-2s"                | "doesn't exist"
}

test "a wrong command line is refused before anything runs" (misuse: Misuse) with scenarios {
  with_tool(() => {
    CommandResult { exit_code, stdout, stderr } = run_command(misuse.arguments)
    expect exit_code == 2 and stdout == "" and stderr.contains(misuse.complaint)
  })
}

type HeavyLoss = Int where 93 <= it <= 98

test "the exit code and the complaint count the tickets that some station didn't confirm" (
  seed: u32,
  loss: HeavyLoss,
) with scenarios {
  set_time_limit(120s)
  with_tool(() => {
    result = run_command("--loss {loss} --seed {seed}")
    missing = [1, 2, 3].map(number => 12 - result.stdout.count("station {number} confirms")).max()
    match missing else panic("there are stations") {
      0 => expect result.exit_code == 0 and result.stderr == ""
      count =>
        expect result.exit_code == 1 and result.stderr.contains("with {count} of the tickets")
    }
  })
}

fn replay_of(contents: Str, arguments: Str = "") -> CommandResult {
  write_file("rush.txt", contents)
  run_command("--replay rush.txt {arguments}")
}

test "a replay takes each drink at its time and station, and stocks just enough" with scenarios {
  with_tool(() => {
    result = replay_of("1.5s 2 tea\n1.5s 2 tea\n2m 2 cocoa\n", "--plans --screen 2")
    expect result.exit_code == 0 and result.stdout.count("POUR") == 3
    expect result.stdout.lines().filter(line => line.contains(" plans ")) == [
      "  1.500s  station 2 plans    #1 tea         tea leaves 1, kettle 1",
      "  1.500s  station 2 plans    #2 tea         tea leaves 2, kettle 2",
      "120.000s  station 2 plans    #3 cocoa       milk 1, chocolate 1, steamer 1",
    ]
  })
}

test "a bad line is refused before anything runs" with scenarios {
  with_tool(() => {
    expect replay_of("0s 1 tea\n1s 3 tea\n", "--stations 2") == CommandResult {
      exit_code: 2,
      stderr: "rush: line 2: the station must be a number from 1 to --stations\n",
    }
  })
}
