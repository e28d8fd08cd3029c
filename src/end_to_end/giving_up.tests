// Rushes whose network is too bad for every ticket to be confirmed.
import server/scenarios { run_command }
import /src/main { replay_of, with_tool }
import ./printout { Printout, Stock, Totals }

type HeavyLoss = Int where 93 <= it <= 98

// With every packet lost, station 1 plans the file's tickets, and no station confirms any.
fn expect_only_plans(file: Str, arguments: Str, timeline: Str, take stock: List<Stock>) {
  result = replay_of(file, "{arguments} --loss 100 --screen 1 --plans")
  expect result.exit_code == 1 and result.stderr.contains("gave up")
  expect result.stdout == Printout { timeline, totals: List.filled(3, Totals {}), stock }.text()
}

test "with no majority, nothing is poured or sold out, and the run fails" with scenarios {
  with_tool(() => {
    result = run_command("tea latte --stock milk=0 --gap 0s --loss 100 --plans")
    expect result.exit_code == 1
    expect result.stderr == "rush: gave up, with 2 of the tickets not confirmed at every station\n"
    expect result.stdout.lines().first_items(3) == [
      "  0.000s  station 1 plans    #1 tea         tea leaves 1, kettle 1",
      "  0.000s  station 2 plans    #2 latte       on hold for milk",
      "",
    ]
  })
}

test "the exit code and the complaint count the tickets that some station didn't confirm" (
  seed: u32,
  loss: HeavyLoss,
) with scenarios {
  set_time_limit(120s)
  with_tool(() => {
    result = run_command("--loss {loss} --seed {seed}")
    missing = [1, 2, 3].map(number => 12 - result.stdout.count("station {number} confirms")).max()
    match missing else panic("there are stations") {
      0 => expect result.exit_code == 0 and result.stderr == ""
      count =>
        expect result.exit_code == 1 and result.stderr.contains("with {count} of the tickets")
    }
  })
}

test "a change that's never confirmed fails the run" with scenarios {
  with_tool(() => {
    expect replay_of("0s 1 spoil milk 1\n", "--loss 100").exit_code == 1
  })
}

test "a restock and a drink that are never confirmed leave the stock table alone" with scenarios {
  with_tool(() => {
    file = """
      0s 1 restock milk 6
      1s 1 latte
      """
    timeline = """
        0.000s  station 1 plans    #1 restock     milk +6
        1.000s  station 1 plans    #2 latte       beans 1, milk 1-2, espresso machine 1, steamer 1
      """
    expect_only_plans(file, "--stock milk=0", timeline, [
      Stock { of: "beans", opening: 1, left: 1 },
    ])
  })
}

test "a count that's never confirmed leaves the stock table alone" with scenarios {
  with_tool(() => {
    file = """
      0s 1 count milk 1
      1s 1 latte
      """
    timeline = """
        0.000s  station 1 plans    #1 count       1 left, milk 1-5 missing
        1.000s  station 1 plans    #2 latte       on hold for milk
      """
    expect_only_plans(file, "--stock milk=6", timeline, [
      Stock { of: "beans", opening: 1, left: 1 },
      Stock { of: "milk", opening: 6, left: 6 },
    ])
  })
}
