// Rushes that get through in spite of cuts and lost packets.
import server/scenarios
import /src/main { output_of, replay_of, with_tool }
import ./printout { Printout, Stock, Totals, success }

// A tea a minute from opening, at stations 1, 2 and 3 in turn.
fn teas(count: Size) -> Text {
  List.filled_by(count, minute => "{minute}m {minute % 3 + 1} tea\n").join("")
}

test "when the leader is cut off, another takes over and every ticket is confirmed" with scenarios {
  with_tool(() => {
    output = output_of("--cut 1@500ms-5s --loss 20 --repeats 20")
    expect output.contains("station 2 is elected") or output.contains("station 3 is elected")
    expect output.count(" confirms ") == 3 * 12
  })
}

test "a drink is poured within seconds of reaching a station that once had a long cut"
    with scenarios {
  set_time_limit(120s)
  with_tool(() => {
    cuts = "--cut 3@0s-8h --cut 2@479m-490m --cut 1@485m-24h"
    result = replay_of(teas(480) + "489m 2 latte\n", "{cuts} --screen 2")
    expect result.exit_code == 0
    poured = result.stdout.lines().filter(line => line.contains("#481 latte     POUR"))
    expect poured.size == 1
    seconds = poured[0].cut('.').0.to_int() else panic("a line begins with its time")
    expect 29_400 <= seconds < 29_410
  })
}

test "a majority settles a drink without waiting for a restock that's cut off" with scenarios {
  with_tool(() => {
    file = teas(60) + "66m 1 restock milk 2\n69m 2 latte\n"
    cuts = "--cut 3@0s-1h --cut 2@59m-70m --cut 1@65m-80m"
    expect replay_of(file, "--quiet --stock milk=0 --stock tea-leaves=0 {cuts}")
      == success(Printout {
        totals: [
          Totals { confirmed: 62, sold_out: 61 },
          Totals { confirmed: 62, sold_out: 61 },
          Totals { confirmed: 62, sold_out: 61 },
        ],
        stock: [
          Stock { of: "beans", opening: 1, left: 1 },
          Stock { of: "milk", restocked: 2, left: 2 },
        ],
      })
  })
}
