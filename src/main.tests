// These tests run the real main on a simulated machine.
import server/scenarios { CommandResult, run_command, write_file }

fn with_tool(scene: fn()) { scenarios.run(main, autostart: false, scene) }

fn output_of(arguments: Str) -> Text {
  result = run_command(arguments)
  expect result.exit_code == 0 and result.stderr == ""
  result.stdout
}

test "a rush prints confirmations, reversals and the time saved" with scenarios {
  with_tool(() => {
    output = output_of("")
    expect output.count(" confirms ") == 3 * 12
    expect output.count("POUR") + output.count("SOLD OUT") / 3 == 12
    expect output.contains(" reverses ") and output.contains("time saved")
    expect output_of("--seed 1") == output and output_of("--seed 2") != output
  })
}

test "tickets that cross are reversed only if they compete" with scenarios {
  with_tool(() => {
    expect output_of("latte tea --gap 0s --screen 2").count(" reverses ") == 0
    expect output_of("latte cocoa --gap 0s --screen 2").count(" reverses ") == 2
  })
}

const last_milk: [u8] = embed "../test/last_milk.out"

test "the README's race for the last of the milk" with scenarios {
  with_tool(() => {
    output = output_of("latte latte tea --gap 0s --stock milk=2 --screen 2 --plans")
    expect output.bytes == last_milk
  })
}

test "listed drinks are all poured unless the stock is lowered" with scenarios {
  with_tool(() => {
    expect output_of("latte latte latte").count("POUR") == 3
    expect output_of("latte latte latte --stock milk=5").count("POUR") == 2
  })
}

test "options choose what's shown" with scenarios {
  with_tool(() => {
    expect output_of("tea").count(" plans ") == 0
    expect output_of("tea --plans --screen 1").count(" plans ") == 1
    expect output_of("--quiet --stations 5").lines().size == 7
    expect output_of("--tickets 0").ends_with("No drinks were poured.\n")
  })
}

test "when the leader is cut off, another takes over and every ticket is confirmed" with scenarios {
  with_tool(() => {
    output = output_of("--cut 1@500ms-5s --loss 20 --repeats 20")
    expect output.contains("station 2 is elected") or output.contains("station 3 is elected")
    expect output.count(" confirms ") == 3 * 12
  })
}

test "with no majority, nothing is poured or sold out, and the run fails" with scenarios {
  with_tool(() => {
    result = run_command("tea latte --stock milk=0 --gap 0s --loss 100 --plans")
    expect result.exit_code == 1
    expect result.stderr == "rush: gave up, with 2 of the tickets not confirmed at every station\n"
    expect result.stdout.lines().first_items(3) == [
      "  0.000s  station 1 plans    #1 tea         tea leaves 1, kettle 1",
      "  0.000s  station 2 plans    #2 latte       on hold for milk",
      "",
    ]
  })
}

table Misuse           | arguments: Str                             | complaint: Str {
  no_stations          | "--stations 0"                             | "--stations"
  too_many_stations    | "--stations 9223372036854775807"           | "--stations"
  unknown_drink        | "beer"                                     | "DRINK"
  negative_delay       | "--delay=-1s"                              | "--delay"
  negative_stock       | "--stock milk=-1"                          | "--stock"
  machine              | "--stock kettle=1"                         | "not machines"
  machine_and_endless  | "--stock kettle=1 --tickets 1000000000000" | "not machines"
  both                 | "tea --tickets 2"                          | "either"
  screen               | "--screen 4"                               | "--screen is above"
  endless              | "--tickets 1000000000000"                  | "fit in a year"
  loss                 | "--loss 101"                               | "--loss"
  cut_without_times    | "--cut 1"                                  | "--cut needs"
  cut_without_stations | "--cut @1s-2s"                             | "--cut needs"
  cut_backward         | "--cut 1@2s-1s"                            | "--cut needs"
  cut_without_units    | "--cut 1@1-2"                              | "--cut needs"
  cut_of_station_0     | "--cut 0@1s-2s"                            | "doesn't exist"
  replay_and_drinks    | "--replay rush.txt tea"                    | "--replay can't"
  replay_and_tickets   | "--replay rush.txt --tickets 0"            | "--replay can't"
  replay_and_gap       | "--replay rush.txt --gap 100ms"            | "--replay can't"
  missing_file         | "--replay rush.txt"                        | "no such file"
  cut_of_station_4     | "--cut 1,4@1s-2s"                          | "doesn't exist"
}

test "a wrong command line is refused before anything runs" (misuse: Misuse) with scenarios {
  with_tool(() => {
    CommandResult { exit_code, stdout, stderr } = run_command(misuse.arguments)
    expect exit_code == 2 and stdout == "" and stderr.contains(misuse.complaint)
  })
}

type HeavyLoss = Int where 93 <= it <= 98

test "the exit code and the complaint count the tickets that some station didn't confirm" (
  seed: u32,
  loss: HeavyLoss,
) with scenarios {
  set_time_limit(120s)
  with_tool(() => {
    result = run_command("--loss {loss} --seed {seed}")
    missing = [1, 2, 3].map(number => 12 - result.stdout.count("station {number} confirms")).max()
    match missing else panic("there are stations") {
      0 => expect result.exit_code == 0 and result.stderr == ""
      count =>
        expect result.exit_code == 1 and result.stderr.contains("with {count} of the tickets")
    }
  })
}

fn replay_of(contents: Str, arguments: Str = "") -> CommandResult {
  write_file("rush.txt", contents)
  run_command("--replay rush.txt {arguments}")
}

test "a replay takes each drink at its time and station, and stocks just enough" with scenarios {
  with_tool(() => {
    result = replay_of("1.5s 2 tea\n1.5s 2 tea\n2m 2 cocoa\n", "--plans --screen 2")
    expect result.exit_code == 0 and result.stdout.count("POUR") == 3
    expect result.stdout.lines().filter(line => line.contains(" plans ")) == [
      "  1.500s  station 2 plans    #1 tea         tea leaves 1, kettle 1",
      "  1.500s  station 2 plans    #2 tea         tea leaves 2, kettle 2",
      "120.000s  station 2 plans    #3 cocoa       milk 1, chocolate 1, steamer 1",
    ]
  })
}

test "a bad line is refused before anything runs" with scenarios {
  with_tool(() => {
    expect replay_of("0s 1 tea\n1s 3 tea\n", "--stations 2") == CommandResult {
      exit_code: 2,
      stderr: "rush: line 2: the station must be a number from 1 to --stations\n",
    }
  })
}

fn success(printed: Str) -> CommandResult { CommandResult { exit_code: 0, stdout: "{printed}\n" } }

test "a restock doesn't rescue a drink that's ahead of it" with scenarios {
  with_tool(() => {
    lines = [
      "# Monday, one till",
      "0s 1 latte",
      "1.5s 1 latte",
      "",
      "20s\t1\trestock milk 4",
      "30s   1 latte",
      "2m 1 cocoa",
      "2m 1 latte",
    ]
    file = lines.join("\n") + "\n"
    printed = """
        0.000s  station 1 confirms #1 latte       POUR: beans 1, milk 1-2, espresso machine 1, steamer 1 (saved 0.000s)
        1.500s  station 1 confirms #2 latte       SOLD OUT: not enough milk
       20.000s  station 1 confirms #3 restock     milk +4
       30.000s  station 1 confirms #4 latte       POUR: beans 2, milk 3-4, espresso machine 2, steamer 2 (saved 0.000s)
      120.000s  station 1 confirms #5 cocoa       POUR: milk 5, chocolate 1, steamer 3 (saved 0.000s)
      120.000s  station 1 confirms #6 latte       POUR: beans 3, milk 6-7, espresso machine 3, steamer 4 (saved 0.000s)

      station  confirmed  sold out  reversals  time saved  time misled
            1          6         1          0      0.000s       0.000s
      On average, a drink's final plan was on screen 0.000s before it was confirmed.

      ingredient  opening  restocked  used  spoiled  left
           beans        4          0     3        0     1
            milk        3          4     7        0     0
        oat milk        0          0     0        0     0
       chocolate        1          0     1        0     0
      tea leaves        0          0     0        0     0
           fruit        0          0     0        0     0
      """
    expect replay_of(file, "--stations 1 --stock milk=3") == success(printed)
  })
}

test "a spoil takes the next portions, or what's left" with scenarios {
  with_tool(() => {
    lines = [
      "0s 1 tea",
      "1s 1 spoil tea-leaves 1",
      "2s 1 spoil tea-leaves 9",
      "3s 1 spoil tea-leaves 2",
      "4s 1 tea",
      "5s 1 restock tea-leaves 2",
      "6s 1 tea",
    ]
    file = lines.join("\r\n") + "\r\n"
    printed = """
        0.000s  station 1 confirms #1 tea         POUR: tea leaves 1, kettle 1 (saved 0.000s)
        1.000s  station 1 confirms #2 spoil       tea leaves 2
        2.000s  station 1 confirms #3 spoil       tea leaves 3-5
        3.000s  station 1 confirms #4 spoil       no tea leaves
        4.000s  station 1 confirms #5 tea         SOLD OUT: not enough tea leaves
        5.000s  station 1 confirms #6 restock     tea leaves +2
        6.000s  station 1 confirms #7 tea         POUR: tea leaves 6, kettle 2 (saved 0.000s)

      station  confirmed  sold out  reversals  time saved  time misled
            1          7         1          0      0.000s       0.000s
      On average, a drink's final plan was on screen 0.000s before it was confirmed.

      ingredient  opening  restocked  used  spoiled  left
           beans        0          0     0        0     0
            milk        0          0     0        0     0
        oat milk        0          0     0        0     0
       chocolate        0          0     0        0     0
      tea leaves        5          2     2        4     1
           fruit        0          0     0        0     0
      """
    expect replay_of(file, "--stations 1 --stock tea-leaves=5") == success(printed)
  })
}

test "a drink that counted on a restock is reversed if it's agreed ahead of it" with scenarios {
  with_tool(() => {
    file = """
      0s 1 latte
      0s 2 restock milk 4
      0s 3 cocoa
      """
    printed = """
        0.000s  station 2 plans    #2 restock     milk +4
        0.034s  station 2 plans    #3 cocoa       milk 1, chocolate 1, steamer 1
        0.081s  station 2 plans    #1 latte       beans 1, milk 2-3, espresso machine 1, steamer 2
        0.412s  station 2 reverses #1 latte       beans 1, milk 2-3, espresso machine 1, steamer 2 -> on hold for milk
        0.412s  station 2 confirms #1 latte       SOLD OUT: not enough milk
        0.412s  station 2 confirms #2 restock     milk +4
        0.412s  station 2 confirms #3 cocoa       milk 1, chocolate 1, steamer 1 (saved 0.378s)

      station  confirmed  sold out  reversals  time saved  time misled
            1          3         1          0      0.207s       0.000s
            2          3         1          1      0.378s       0.331s
            3          3         1          0      0.488s       0.000s
      On average, a drink's final plan was on screen 0.358s before it was confirmed.

      ingredient  opening  restocked  used  spoiled  left
           beans        1          0     0        0     1
            milk        1          4     1        0     4
        oat milk        0          0     0        0     0
       chocolate        1          0     1        0     0
      tea leaves        0          0     0        0     0
           fruit        0          0     0        0     0
      """
    expect replay_of(file, "--stock milk=1 --screen 2 --plans") == success(printed)
  })
}

test "a spoil's reversal shows both details whole" with scenarios {
  with_tool(() => {
    file = """
      0s 1 latte
      0s 2 spoil milk 3
      0s 3 restock beans 5
      """
    printed = """
        0.000s  station 2 plans    #2 spoil       milk 1-3
        0.034s  station 2 plans    #3 restock     beans +5
        0.081s  station 2 plans    #1 latte       on hold for milk
        0.412s  station 2 reverses #1 latte       on hold for milk -> beans 1, milk 1-2, espresso machine 1, steamer 1
        0.412s  station 2 reverses #2 spoil       milk 1-3 -> milk 3-4
        0.412s  station 2 confirms #1 latte       beans 1, milk 1-2, espresso machine 1, steamer 1 (saved 0.000s)
        0.412s  station 2 confirms #2 spoil       milk 3-4
        0.412s  station 2 confirms #3 restock     beans +5

      station  confirmed  sold out  reversals  time saved  time misled
            1          3         0          0      0.260s       0.000s
            2          3         0          2      0.000s       0.743s
            3          3         0          0      0.205s       0.000s
      On average, a drink's final plan was on screen 0.155s before it was confirmed.

      ingredient  opening  restocked  used  spoiled  left
           beans        1          5     1        0     5
            milk        4          0     2        2     0
        oat milk        0          0     0        0     0
       chocolate        0          0     0        0     0
      tea leaves        0          0     0        0     0
           fruit        0          0     0        0     0
      """
    expect replay_of(file, "--stock milk=4 --screen 2 --plans") == success(printed)
  })
}

test "a drink that needs a stopped machine takes nothing" with scenarios {
  with_tool(() => {
    file = """
      0s 1 oat-latte
      1s 1 stop steamer
      2s 1 espresso
      3s 1 cocoa
      4s 1 stop espresso-machine
      5s 1 oat-latte
      6s 1 start espresso-machine
      7s 1 oat-latte
      8s 1 start steamer
      9s 1 oat-latte
      """
    printed = """
        0.000s  station 1 plans    #1 oat latte   beans 1, oat milk 1-2, espresso machine 1, steamer 1
        0.000s  station 1 confirms #1 oat latte   POUR: beans 1, oat milk 1-2, espresso machine 1, steamer 1 (saved 0.000s)
        1.000s  station 1 plans    #2 stop        steamer
        1.000s  station 1 confirms #2 stop        steamer
        2.000s  station 1 plans    #3 espresso    beans 2, espresso machine 2
        2.000s  station 1 confirms #3 espresso    POUR: beans 2, espresso machine 2 (saved 0.000s)
        3.000s  station 1 plans    #4 cocoa       on hold for chocolate
        3.000s  station 1 confirms #4 cocoa       SOLD OUT: not enough chocolate
        4.000s  station 1 plans    #5 stop        espresso machine
        4.000s  station 1 confirms #5 stop        espresso machine
        5.000s  station 1 plans    #6 oat latte   on hold for espresso machine
        5.000s  station 1 confirms #6 oat latte   SOLD OUT: espresso machine is stopped
        6.000s  station 1 plans    #7 start       espresso machine
        6.000s  station 1 confirms #7 start       espresso machine
        7.000s  station 1 plans    #8 oat latte   on hold for steamer
        7.000s  station 1 confirms #8 oat latte   SOLD OUT: steamer is stopped
        8.000s  station 1 plans    #9 start       steamer
        8.000s  station 1 confirms #9 start       steamer
        9.000s  station 1 plans    #10 oat latte  beans 3, oat milk 3-4, espresso machine 3, steamer 2
        9.000s  station 1 confirms #10 oat latte  POUR: beans 3, oat milk 3-4, espresso machine 3, steamer 2 (saved 0.000s)

      station  confirmed  sold out  reversals  time saved  time misled
            1         10         3          0      0.000s       0.000s
      On average, a drink's final plan was on screen 0.000s before it was confirmed.

      ingredient  opening  restocked  used  spoiled  left
           beans        5          0     3        0     2
            milk        1          0     0        0     1
        oat milk        8          0     4        0     4
       chocolate        0          0     0        0     0
      tea leaves        0          0     0        0     0
           fruit        0          0     0        0     0
      """
    expect replay_of(file, "--stations 1 --stock chocolate=0 --plans") == success(printed)
  })
}

test "a stop that's agreed after a newer start is overtaken" with scenarios {
  with_tool(() => {
    file = """
      0s 2 stop steamer
      100ms 1 start steamer
      200ms 2 latte
      """
    printed = """
        0.000s  station 2 plans    #1 stop        steamer
        0.200s  station 2 plans    #3 latte       on hold for steamer
        0.638s  station 2 reverses #1 stop        steamer -> steamer (overtaken)
        0.638s  station 2 reverses #3 latte       on hold for steamer -> beans 1, milk 1-2, espresso machine 1, steamer 1
        0.638s  station 2 confirms #2 start       steamer
        0.987s  station 2 confirms #1 stop        steamer (overtaken)
        0.987s  station 2 confirms #3 latte       POUR: beans 1, milk 1-2, espresso machine 1, steamer 1 (saved 0.350s)

      station  confirmed  sold out  reversals  time saved  time misled
            1          3         0          0      0.238s       0.000s
            2          3         0          2      0.350s       1.075s
            3          3         0          0      0.237s       0.000s
      On average, a drink's final plan was on screen 0.275s before it was confirmed.

      ingredient  opening  restocked  used  spoiled  left
           beans        1          0     1        0     0
            milk        2          0     2        0     0
        oat milk        0          0     0        0     0
       chocolate        0          0     0        0     0
      tea leaves        0          0     0        0     0
           fruit        0          0     0        0     0
      """
    expect replay_of(file, "--cut 2@0s-500ms --screen 2 --plans") == success(printed)
  })
}

test "a replay that gives up counts only what was confirmed" with scenarios {
  with_tool(() => {
    file = """
      0s 1 restock milk 6
      1s 1 latte
      """
    printed = """
        0.000s  station 1 plans    #1 restock     milk +6
        1.000s  station 1 plans    #2 latte       beans 1, milk 1-2, espresso machine 1, steamer 1

      station  confirmed  sold out  reversals  time saved  time misled
            1          0         0          0      0.000s       0.000s
            2          0         0          0      0.000s       0.000s
            3          0         0          0      0.000s       0.000s
      No drinks were poured.

      ingredient  opening  restocked  used  spoiled  left
           beans        1          0     0        0     1
            milk        0          0     0        0     0
        oat milk        0          0     0        0     0
       chocolate        0          0     0        0     0
      tea leaves        0          0     0        0     0
           fruit        0          0     0        0     0
      """
    result = replay_of(file, "--stock milk=0 --loss 100 --screen 1 --plans")
    expect result.exit_code == 1 and result.stdout == printed + "\n"
    expect result.stderr.contains("gave up")
  })
}

test "a replay with no tickets still ends with the stock, even if it's quiet" with scenarios {
  with_tool(() => {
    printed = """
      station  confirmed  sold out  reversals  time saved  time misled
            1          0         0          0      0.000s       0.000s
      No drinks were poured.

      ingredient  opening  restocked  used  spoiled  left
           beans        0          0     0        0     0
            milk        5          0     0        0     5
        oat milk        0          0     0        0     0
       chocolate        0          0     0        0     0
      tea leaves        0          0     0        0     0
           fruit        0          0     0        0     0
      """
    expect replay_of("", "--quiet --stations 1 --stock milk=5") == success(printed)
  })
}

test "a change that's never confirmed fails the run" with scenarios {
  with_tool(() => {
    expect replay_of("0s 1 spoil milk 1\n", "--loss 100").exit_code == 1
  })
}

test "a restock of a machine is a bad line, even ahead of a worse one" with scenarios {
  with_tool(() => {
    result = replay_of("# Tuesday\n0s 1 latte\n\n2s 2 restock steamer 1\n1s 4 mocha\n")
    expect result.exit_code == 2 and result.stdout == "" and result.stderr.contains("line 4")
  })
}

test "drinks carry on after the portions that a count finds missing" with scenarios {
  with_tool(() => {
    file = """
      0s 1 latte
      40s 1 count milk 3
      50s 1 latte
      60s 1 latte
      70s 1 cocoa
      """
    printed = """
        0.000s  station 1 confirms #1 latte       POUR: beans 1, milk 1-2, espresso machine 1, steamer 1 (saved 0.000s)
       40.000s  station 1 confirms #2 count       3 left, milk 3-5 missing
       50.000s  station 1 confirms #3 latte       POUR: beans 2, milk 6-7, espresso machine 2, steamer 2 (saved 0.000s)
       60.000s  station 1 confirms #4 latte       SOLD OUT: not enough milk
       70.000s  station 1 confirms #5 cocoa       POUR: milk 8, chocolate 1, steamer 3 (saved 0.000s)

      station  confirmed  sold out  reversals  time saved  time misled
            1          5         1          0      0.000s       0.000s
      On average, a drink's final plan was on screen 0.000s before it was confirmed.

      ingredient  opening  restocked  used  spoiled  left
           beans        3          0     2        0     1
            milk        8          0     5        3     0
        oat milk        0          0     0        0     0
       chocolate        1          0     1        0     0
      tea leaves        0          0     0        0     0
           fruit        0          0     0        0     0
      """
    expect replay_of(file, "--stations 1 --stock milk=8") == success(printed)
  })
}

test "a count may find none missing, or none left" with scenarios {
  with_tool(() => {
    file = """
      0s 1 count tea-leaves 3
      1s 1 tea
      2s 1 spoil tea-leaves 1
      3s 1 count tea-leaves 0
      4s 1 count tea-leaves 0
      5s 1 tea
      6s 1 restock tea-leaves 4
      7s 1 count tea-leaves 2
      8s 1 tea
      """
    printed = """
        0.000s  station 1 confirms #1 count       3 left, no tea leaves missing
        1.000s  station 1 confirms #2 tea         POUR: tea leaves 1, kettle 1 (saved 0.000s)
        2.000s  station 1 confirms #3 spoil       tea leaves 2
        3.000s  station 1 confirms #4 count       0 left, tea leaves 3 missing
        4.000s  station 1 confirms #5 count       0 left, no tea leaves missing
        5.000s  station 1 confirms #6 tea         SOLD OUT: not enough tea leaves
        6.000s  station 1 confirms #7 restock     tea leaves +4
        7.000s  station 1 confirms #8 count       2 left, tea leaves 4-5 missing
        8.000s  station 1 confirms #9 tea         POUR: tea leaves 6, kettle 2 (saved 0.000s)

      station  confirmed  sold out  reversals  time saved  time misled
            1          9         1          0      0.000s       0.000s
      On average, a drink's final plan was on screen 0.000s before it was confirmed.

      ingredient  opening  restocked  used  spoiled  left
           beans        0          0     0        0     0
            milk        0          0     0        0     0
        oat milk        0          0     0        0     0
       chocolate        0          0     0        0     0
      tea leaves        3          4     2        4     1
           fruit        0          0     0        0     0
      """
    expect replay_of(file, "--stations 1") == success(printed)
  })
}

test "a count's reversal shows both details whole" with scenarios {
  with_tool(() => {
    file = """
      0s 1 latte
      0s 2 count milk 1
      0s 3 tea
      """
    printed = """
        0.000s  station 2 plans    #2 count       1 left, milk 1-3 missing
        0.034s  station 2 plans    #3 tea         tea leaves 1, kettle 1
        0.081s  station 2 plans    #1 latte       on hold for milk
        0.412s  station 2 reverses #1 latte       on hold for milk -> beans 1, milk 1-2, espresso machine 1, steamer 1
        0.412s  station 2 reverses #2 count       1 left, milk 1-3 missing -> 1 left, milk 3 missing
        0.412s  station 2 confirms #1 latte       beans 1, milk 1-2, espresso machine 1, steamer 1 (saved 0.000s)
        0.412s  station 2 confirms #2 count       1 left, milk 3 missing
        0.412s  station 2 confirms #3 tea         tea leaves 1, kettle 1 (saved 0.378s)

      station  confirmed  sold out  reversals  time saved  time misled
            1          3         0          0      0.467s       0.000s
            2          3         0          2      0.378s       0.743s
            3          3         0          0      0.693s       0.000s
      On average, a drink's final plan was on screen 0.256s before it was confirmed.

      ingredient  opening  restocked  used  spoiled  left
           beans        1          0     1        0     0
            milk        4          0     2        1     1
        oat milk        0          0     0        0     0
       chocolate        0          0     0        0     0
      tea leaves        1          0     1        0     0
           fruit        0          0     0        0     0
      """
    expect replay_of(file, "--stock milk=4 --screen 2 --plans") == success(printed)
  })
}

test "a count is reversed if a restock is agreed ahead of it" with scenarios {
  with_tool(() => {
    file = """
      0s 1 restock milk 4
      0s 2 count milk 2
      0s 3 espresso
      """
    printed = """
        0.000s  station 2 plans    #2 count       2 left, no milk missing
        0.034s  station 2 plans    #3 espresso    beans 1, espresso machine 1
        0.081s  station 2 plans    #1 restock     milk +4
        0.412s  station 2 reverses #2 count       2 left, no milk missing -> 2 left, milk 1-4 missing
        0.412s  station 2 confirms #1 restock     milk +4
        0.412s  station 2 confirms #2 count       2 left, milk 1-4 missing
        0.412s  station 2 confirms #3 espresso    beans 1, espresso machine 1 (saved 0.378s)

      station  confirmed  sold out  reversals  time saved  time misled
            1          3         0          0      0.207s       0.000s
            2          3         0          1      0.378s       0.412s
            3          3         0          0      0.488s       0.000s
      On average, a drink's final plan was on screen 0.358s before it was confirmed.

      ingredient  opening  restocked  used  spoiled  left
           beans        1          0     1        0     0
            milk        2          4     0        4     2
        oat milk        0          0     0        0     0
       chocolate        0          0     0        0     0
      tea leaves        0          0     0        0     0
           fruit        0          0     0        0     0
      """
    expect replay_of(file, "--stock milk=2 --screen 2 --plans") == success(printed)
  })
}

test "a count may find billions of portions missing" with scenarios {
  with_tool(() => {
    file = """
      0s 1 count beans 1000000
      1s 1 espresso
      """
    printed = """
        0.000s  station 1 confirms #1 count       1000000 left, beans 1-4999000000 missing
        1.000s  station 1 confirms #2 espresso    POUR: beans 4999000001, espresso machine 1 (saved 0.000s)

      station  confirmed  sold out  reversals  time saved  time misled
            1          2         0          0      0.000s       0.000s
      On average, a drink's final plan was on screen 0.000s before it was confirmed.

      ingredient     opening  restocked  used     spoiled    left
           beans  5000000000          0     1  4999000000  999999
            milk           0          0     0           0       0
        oat milk           0          0     0           0       0
       chocolate           0          0     0           0       0
      tea leaves           0          0     0           0       0
           fruit           0          0     0           0       0
      """
    expect replay_of(file, "--stations 1 --stock beans=5000000000") == success(printed)
  })
}

test "a count that's never confirmed leaves the stock table alone" with scenarios {
  with_tool(() => {
    file = """
      0s 1 count milk 1
      1s 1 latte
      """
    printed = """
        0.000s  station 1 plans    #1 count       1 left, milk 1-5 missing
        1.000s  station 1 plans    #2 latte       on hold for milk

      station  confirmed  sold out  reversals  time saved  time misled
            1          0         0          0      0.000s       0.000s
            2          0         0          0      0.000s       0.000s
            3          0         0          0      0.000s       0.000s
      No drinks were poured.

      ingredient  opening  restocked  used  spoiled  left
           beans        1          0     0        0     1
            milk        6          0     0        0     6
        oat milk        0          0     0        0     0
       chocolate        0          0     0        0     0
      tea leaves        0          0     0        0     0
           fruit        0          0     0        0     0
      """
    result = replay_of(file, "--stock milk=6 --screen 1 --loss 100 --plans")
    expect result.exit_code == 1 and result.stdout == printed + "\n"
    expect result.stderr.contains("gave up")
  })
}

test "a count above a million is a bad line" with scenarios {
  with_tool(() => {
    result = replay_of("# Wednesday\n0s 1 count milk 0\n1s 2 count milk 1000001\n")
    expect result.exit_code == 2 and result.stdout == "" and result.stderr.contains("line 3")
  })
}

test "a count may be 0, but a spoil may not" with scenarios {
  with_tool(() => {
    result = replay_of("0s 1 count milk 0\n1s 2 spoil milk 0\n2s 3 count steamer 1\n")
    expect result.exit_code == 2 and result.stdout == "" and result.stderr.contains("line 2")
  })
}

test "a count that's above what's left changes nothing, and shows what the bar has" with scenarios {
  with_tool(() => {
    result = replay_of("0s 1 latte\n1s 1 count milk 5\n2s 1 latte\n", "--stations 1 --stock milk=3")
    expect result.exit_code == 0
    lines = result.stdout.lines()
    expect lines[1] == "  1.000s  station 1 confirms #2 count       1 left, but milk counted as 5"
    expect lines[2] == "  2.000s  station 1 confirms #3 latte       SOLD OUT: not enough milk"
    expect lines.has("      milk        3          0     2        0     1")
  })
}

// A tea a minute from opening, at stations 1, 2 and 3 in turn.
fn teas(count: Size) -> Text {
  List.filled_by(count, minute => "{minute}m {minute % 3 + 1} tea\n").join("")
}

test "a drink is poured within seconds of reaching a station that once had a long cut"
    with scenarios {
  set_time_limit(120s)
  with_tool(() => {
    cuts = "--cut 3@0s-8h --cut 2@479m-490m --cut 1@485m-24h"
    result = replay_of(teas(480) + "489m 2 latte\n", "{cuts} --screen 2")
    expect result.exit_code == 0
    poured = result.stdout.lines().filter(line => line.contains("#481 latte     POUR"))
    expect poured.size == 1
    seconds = poured[0].cut('.').0.to_int() else panic("a line begins with its time")
    expect 29_400 <= seconds < 29_410
  })
}

test "a majority settles a drink without waiting for a restock that's cut off" with scenarios {
  with_tool(() => {
    printed = """
      station  confirmed  sold out  reversals  time saved  time misled
            1         62        61          0      0.000s       0.000s
            2         62        61          0      0.000s       0.000s
            3         62        61          0      0.000s       0.000s
      No drinks were poured.

      ingredient  opening  restocked  used  spoiled  left
           beans        1          0     0        0     1
            milk        0          2     0        0     2
        oat milk        0          0     0        0     0
       chocolate        0          0     0        0     0
      tea leaves        0          0     0        0     0
           fruit        0          0     0        0     0
      """
    file = teas(60) + "66m 1 restock milk 2\n69m 2 latte\n"
    cuts = "--cut 3@0s-1h --cut 2@59m-70m --cut 1@65m-80m"
    expect replay_of(file, "--quiet --stock milk=0 --stock tea-leaves=0 {cuts}") == success(printed)
  })
}

test "a count that's agreed after a newer restock is overtaken, and leaves the delivery"
    with scenarios {
  with_tool(() => {
    file = """
      1s 2 count milk 0
      1s 2 restock milk 20
      30s 1 latte
      """
    printed = """
        1.000s  station 2 plans    #1 count       0 left, no milk missing
        1.000s  station 2 plans    #2 restock     milk +20
        1.373s  station 2 reverses #1 count       0 left, no milk missing -> milk (overtaken)
        1.373s  station 2 confirms #2 restock     milk +20
        1.438s  station 2 confirms #1 count       milk (overtaken)
       30.083s  station 2 plans    #3 latte       beans 1, milk 1-2, espresso machine 1, steamer 1
       30.224s  station 2 confirms #3 latte       beans 1, milk 1-2, espresso machine 1, steamer 1 (saved 0.141s)

      station  confirmed  sold out  reversals  time saved  time misled
            1          3         0          0      0.180s       0.000s
            2          3         0          1      0.141s       0.373s
            3          3         0          1      0.217s       0.349s
      On average, a drink's final plan was on screen 0.179s before it was confirmed.

      ingredient  opening  restocked  used  spoiled  left
           beans        1          0     1        0     0
            milk        0         20     2        0    18
        oat milk        0          0     0        0     0
       chocolate        0          0     0        0     0
      tea leaves        0          0     0        0     0
           fruit        0          0     0        0     0
      """
    expect replay_of(file, "--stock milk=0 --screen 2 --plans") == success(printed)
  })
}

test "a newer restock of another ingredient doesn't overtake a count" with scenarios {
  with_tool(() => {
    file = """
      1s 2 count milk 1
      1s 2 restock beans 20
      30s 1 latte
      """
    printed = """
        1.373s  station 2 confirms #2 restock     beans +20
        1.438s  station 2 confirms #1 count       1 left, milk 1-3 missing
       30.224s  station 2 confirms #3 latte       SOLD OUT: not enough milk

      station  confirmed  sold out  reversals  time saved  time misled
            1          3         1          0      0.000s       0.000s
            2          3         1          0      0.000s       0.000s
            3          3         1          0      0.000s       0.000s
      No drinks were poured.

      ingredient  opening  restocked  used  spoiled  left
           beans        1         20     0        0    21
            milk        4          0     0        3     1
        oat milk        0          0     0        0     0
       chocolate        0          0     0        0     0
      tea leaves        0          0     0        0     0
           fruit        0          0     0        0     0
      """
    expect replay_of(file, "--stock milk=4 --screen 2") == success(printed)
  })
}

test "a count that was overtaken can be taken again" with scenarios {
  with_tool(() => {
    file = """
      1s 2 count milk 1
      1s 2 restock milk 2
      30s 1 count milk 3
      """
    printed = """
        1.373s  station 2 reverses #1 count       1 left, milk 1-3 missing -> milk (overtaken)
        1.373s  station 2 confirms #2 restock     milk +2
        1.438s  station 2 confirms #1 count       milk (overtaken)
       30.224s  station 2 confirms #3 count       3 left, milk 1-3 missing

      station  confirmed  sold out  reversals  time saved  time misled
            1          3         0          0      0.000s       0.000s
            2          3         0          1      0.000s       0.373s
            3          3         0          1      0.000s       0.349s
      No drinks were poured.

      ingredient  opening  restocked  used  spoiled  left
           beans        0          0     0        0     0
            milk        4          2     0        3     3
        oat milk        0          0     0        0     0
       chocolate        0          0     0        0     0
      tea leaves        0          0     0        0     0
           fruit        0          0     0        0     0
      """
    expect replay_of(file, "--stock milk=4 --screen 2") == success(printed)
  })
}

test "a count that's too high says what was counted, and one that matches doesn't" with scenarios {
  with_tool(() => {
    file = """
      # a miscount
      0s 1 count milk 0
      1s 1 count milk 8
      2s 1 latte
      3s 1 restock milk 8
      4s 1 count milk 8
      5s 1 latte
      6s 1 count tea-leaves 1
      """
    printed = """
        0.000s  station 1 confirms #1 count       0 left, milk 1-8 missing
        1.000s  station 1 confirms #2 count       0 left, but milk counted as 8
        2.000s  station 1 confirms #3 latte       SOLD OUT: not enough milk
        3.000s  station 1 confirms #4 restock     milk +8
        4.000s  station 1 confirms #5 count       8 left, no milk missing
        5.000s  station 1 confirms #6 latte       POUR: beans 1, milk 9-10, espresso machine 1, steamer 1 (saved 0.000s)
        6.000s  station 1 confirms #7 count       0 left, but tea leaves counted as 1

      station  confirmed  sold out  reversals  time saved  time misled
            1          7         1          0      0.000s       0.000s
      On average, a drink's final plan was on screen 0.000s before it was confirmed.

      ingredient  opening  restocked  used  spoiled  left
           beans        2          0     1        0     1
            milk        8          8     2        8     6
        oat milk        0          0     0        0     0
       chocolate        0          0     0        0     0
      tea leaves        0          0     0        0     0
           fruit        0          0     0        0     0
      """
    expect replay_of(file.replace("\n", "\r\n") + "\r\n", "--stations 1 --stock milk=8")
      == success(printed)
  })
}

test "a count is reversed if a drink that's agreed ahead makes it too high" with scenarios {
  with_tool(() => {
    file = """
      0s 1 latte
      0s 2 count milk 3
      0s 3 tea
      """
    printed = """
        0.000s  station 2 plans    #2 count       3 left, milk 1 missing
        0.034s  station 2 plans    #3 tea         tea leaves 1, kettle 1
        0.081s  station 2 plans    #1 latte       beans 1, milk 2-3, espresso machine 1, steamer 1
        0.412s  station 2 reverses #1 latte       milk 2-3 -> 1-2
        0.412s  station 2 reverses #2 count       3 left, milk 1 missing -> 2 left, but milk counted as 3
        0.412s  station 2 confirms #1 latte       beans 1, milk 1-2, espresso machine 1, steamer 1 (saved 0.000s)
        0.412s  station 2 confirms #2 count       2 left, but milk counted as 3
        0.412s  station 2 confirms #3 tea         tea leaves 1, kettle 1 (saved 0.378s)

      station  confirmed  sold out  reversals  time saved  time misled
            1          3         0          0      0.467s       0.000s
            2          3         0          2      0.378s       0.743s
            3          3         0          0      0.693s       0.000s
      On average, a drink's final plan was on screen 0.256s before it was confirmed.

      ingredient  opening  restocked  used  spoiled  left
           beans        1          0     1        0     0
            milk        4          0     2        0     2
        oat milk        0          0     0        0     0
       chocolate        0          0     0        0     0
      tea leaves        1          0     1        0     0
           fruit        0          0     0        0     0
      """
    expect replay_of(file, "--stock milk=4 --screen 2 --plans") == success(printed)
  })
}

test "a file whose lines end in a lone CR is refused, even if it begins with a comment"
    with scenarios {
  with_tool(() => {
    for comment in ["# rush\r", ""] {
      expect replay_of("{comment}0s 1 latte\r1s 2 tea\r") == CommandResult {
        exit_code: 2,
        stderr: "rush: line 1: lines must end in LF or CR LF, and hold no other CR\n",
      }
    }
  })
}
