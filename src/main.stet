// rush [OPTION]... [DRINK]...
//
// Simulates a rush, and prints the confirmations, the reversals and the time saved.
import cli
import io
import ./options { Mistake, Options }
import ./replay { BadLine }
import ./report { Report }
import ./stocktake { Stocktake }

fn main() -> u8 {
  asked = cli.read<Options>("rush") catch e { return cli.report(e) }
  rush = asked.rush() catch e {
    return match e {
      Mistake(mistake) => cli.report(cli.invalid("rush", mistake.message))
      BadLine(line) => io.report(2, "rush: line {line.number}: {line.problem.message}")
      io.Error(unreadable) => io.report(2, "rush: {unreadable}")
    }
  }

  var timeline = Report(rush.stations, shows_plans: asked.plans)
  var replay_stocktake: Stocktake? = if asked.replay is none {
    none
  } else {
    Stocktake(rush.stations, rush.stock)
  }

  unconfirmed = rush.run((now, id, reaction) => {
    lines = timeline.record(now, id, reaction)
    if edit replay_stocktake is some(stocktake) { stocktake.record(id, reaction.confirmed) }
    if asked.quiet or (asked.screen is some(number) and number != id + 1) { return }
    for line in lines { Console.print(line) }
  })

  if not asked.quiet { Console.print("") }
  for line in timeline.totals().lines() { Console.print(line) }
  if replay_stocktake is some(stocktake) {
    Console.print("")
    for line in stocktake.as_table().lines() { Console.print(line) }
  }

  if unconfirmed > 0 {
    return io.report(
      1,
      "rush: gave up, with {unconfirmed} of the tickets not confirmed at every station",
    )
  }

  0
}
