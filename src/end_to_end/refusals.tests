// Wrong command lines, and bad lines in a replay's file.
import server/scenarios { CommandResult, run_command }
import /src/main { replay_of, with_tool }

// The file is refused before anything runs, so nothing is printed but the complaint.
fn expect_bad_line(file: Str, complaint: Str, arguments: Str = "") {
  with_tool(() => {
    expect replay_of(file, arguments)
      == CommandResult { exit_code: 2, stderr: "rush: {complaint}\n" }
  })
}

table Misuse           | arguments: Str                             | complaint: Str {
  no_stations          | "--stations 0"                             | "--stations"
  too_many_stations    | "--stations 9223372036854775807"           | "--stations"
  unknown_drink        | "beer"                                     | "DRINK"
  negative_delay       | "--delay=-1s"                              | "--delay"
  negative_stock       | "--stock milk=-1"                          | "--stock"
  machine              | "--stock kettle=1"                         | "not machines"
  machine_and_endless  | "--stock kettle=1 --tickets 1000000000000" | "not machines"
  both                 | "tea --tickets 2"                          | "either"
  screen               | "--screen 4"                               | "--screen is above"
  endless              | "--tickets 1000000000000"                  | "fit in a year"
  loss                 | "--loss 101"                               | "--loss"
  cut_without_times    | "--cut 1"                                  | "--cut needs"
  cut_without_stations | "--cut @1s-2s"                             | "--cut needs"
  cut_backward         | "--cut 1@2s-1s"                            | "--cut needs"
  cut_without_units    | "--cut 1@1-2"                              | "--cut needs"
  cut_of_station_0     | "--cut 0@1s-2s"                            | "doesn't exist"
  replay_and_drinks    | "--replay rush.txt tea"                    | "--replay can't"
  replay_and_tickets   | "--replay rush.txt --tickets 0"            | "--replay can't"
  replay_and_gap       | "--replay rush.txt --gap 100ms"            | "--replay can't"
  missing_file         | "--replay rush.txt"                        | "no such file"
  cut_of_station_4     | "--cut 1,4@1s-2s"                          | "doesn't exist"
}

test "a wrong command line is refused before anything runs" (misuse: Misuse) with scenarios {
  with_tool(() => {
    CommandResult { exit_code, stdout, stderr } = run_command(misuse.arguments)
    expect exit_code == 2 and stdout == "" and stderr.contains(misuse.complaint)
  })
}

test "a station that's above --stations makes a bad line" with scenarios {
  expect_bad_line(
    "0s 1 tea\n1s 3 tea\n",
    "line 2: the station must be a number from 1 to --stations",
    arguments: "--stations 2",
  )
}

test "a restock of a machine is a bad line, even ahead of a worse one" with scenarios {
  expect_bad_line(
    "# Tuesday\n0s 1 latte\n\n2s 2 restock steamer 1\n1s 4 mocha\n",
    "line 4: expected an ingredient, such as milk or tea-leaves",
  )
}

test "a count above a million is a bad line" with scenarios {
  expect_bad_line(
    "# Wednesday\n0s 1 count milk 0\n1s 2 count milk 1000001\n",
    "line 3: the count must be from 0 to 1000000",
  )
}

test "a count may be 0, but a spoil may not" with scenarios {
  expect_bad_line(
    "0s 1 count milk 0\n1s 2 spoil milk 0\n2s 3 count steamer 1\n",
    "line 2: the amount must be from 1 to 1000000",
  )
}

test "a file whose lines end in a lone CR is refused, even if it begins with a comment"
    with scenarios {
  comment = each("# rush\r", "")
  expect_bad_line(
    "{comment}0s 1 latte\r1s 2 tea\r",
    "line 1: lines must end in LF or CR LF, and hold no other CR",
  )
}
