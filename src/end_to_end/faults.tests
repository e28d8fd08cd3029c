// Rushes that get through in spite of cuts and lost packets.
import server/scenarios { run_command }
import /src/main { output_of, replay_of, with_tool }
import ./printout { Printout, Stock, Totals, success }

// A tea a minute from opening, at stations 1, 2 and 3 in turn.
fn teas(count: Size) -> Text {
  List.filled_by(count, minute => "{minute}m {minute % 3 + 1} tea\n").join("")
}

test "though packets are lost and repeated, a station plans and confirms a ticket once"
    with scenarios {
  with_tool(() => {
    result = run_command("espresso tea --gap 0s --loss 40 --repeats 100 --plans")
    timeline = """
        0.000s  station 1 plans    #1 espresso    beans 1, espresso machine 1
        0.000s  station 2 plans    #2 tea         tea leaves 1, kettle 1
        0.034s  station 3 plans    #2 tea         tea leaves 1, kettle 1
        0.090s  station 2 plans    #1 espresso    beans 1, espresso machine 1
        0.115s  station 1 plans    #2 tea         tea leaves 1, kettle 1
        0.140s  station 3 plans    #1 espresso    beans 1, espresso machine 1
        0.246s  station 1 confirms #1 espresso    POUR: beans 1, espresso machine 1 (saved 0.246s)
        0.274s  station 3 confirms #1 espresso    beans 1, espresso machine 1 (saved 0.134s)
        0.316s  station 1 confirms #2 tea         tea leaves 1, kettle 1 (saved 0.201s)
        0.344s  station 2 confirms #1 espresso    beans 1, espresso machine 1 (saved 0.253s)
        0.385s  station 3 confirms #2 tea         tea leaves 1, kettle 1 (saved 0.350s)
        0.420s  station 2 confirms #2 tea         POUR: tea leaves 1, kettle 1 (saved 0.420s)
      """
    expect result == success(Printout {
      timeline,
      totals: [
        Totals { confirmed: 2, saved: 0.447s },
        Totals { confirmed: 2, saved: 0.673s },
        Totals { confirmed: 2, saved: 0.484s },
      ],
      average_saving: 0.267s,
    })
  })
}

test "when the leader is cut off, another takes over and every ticket is confirmed" with scenarios {
  with_tool(() => {
    output = output_of("--cut 1@500ms-5s --loss 20 --repeats 20")
    expect output.contains("station 2 is elected") or output.contains("station 3 is elected")
    expect output.count(" confirms ") == 3 * 12
  })
}

test "a leader that's cut off pours its own drink only once it has rejoined" with scenarios {
  with_tool(() => {
    result = run_command("tea latte cocoa --gap 0s --cut 1@0s-10s --plans")
    timeline = """
        0.000s  station 1 plans    #1 tea         tea leaves 1, kettle 1
        0.000s  station 2 plans    #2 latte       beans 1, milk 1-2, espresso machine 1, steamer 1
        0.000s  station 3 plans    #3 cocoa       milk 1, chocolate 1, steamer 1
        0.089s  station 3 plans    #2 latte       beans 1, milk 2-3, espresso machine 1, steamer 2
        0.188s  station 2 plans    #3 cocoa       milk 3, chocolate 1, steamer 2
        1.675s  station 3 is elected leader
        1.895s  station 3 confirms #3 cocoa       POUR: milk 1, chocolate 1, steamer 1 (saved 1.895s)
        1.895s  station 3 confirms #2 latte       beans 1, milk 2-3, espresso machine 1, steamer 2 (saved 1.806s)
        1.983s  station 2 reverses #3 cocoa       milk 3 -> 1, steamer 2 -> 1
        1.983s  station 2 reverses #2 latte       milk 1-2 -> 2-3, steamer 1 -> 2
        1.983s  station 2 confirms #3 cocoa       milk 1, chocolate 1, steamer 1 (saved 0.000s)
        1.983s  station 2 confirms #2 latte       POUR: beans 1, milk 2-3, espresso machine 1, steamer 2 (saved 0.000s)
       10.299s  station 1 confirms #3 cocoa       milk 1, chocolate 1, steamer 1 (saved 0.000s)
       10.299s  station 1 confirms #2 latte       beans 1, milk 2-3, espresso machine 1, steamer 2 (saved 0.000s)
       10.425s  station 3 plans    #1 tea         tea leaves 1, kettle 1
       10.495s  station 2 plans    #1 tea         tea leaves 1, kettle 1
       10.553s  station 3 confirms #1 tea         tea leaves 1, kettle 1 (saved 0.128s)
       10.670s  station 2 confirms #1 tea         tea leaves 1, kettle 1 (saved 0.174s)
       10.729s  station 1 confirms #1 tea         POUR: tea leaves 1, kettle 1 (saved 10.729s)
      """
    expect result == success(Printout {
      timeline,
      totals: [
        Totals { confirmed: 3, saved: 10.729s },
        Totals { confirmed: 3, reversals: 2, saved: 0.174s, misled: 3.779s },
        Totals { confirmed: 3, saved: 3.829s },
      ],
      average_saving: 1.637s,
    })
  })
}

test "neither half of an even split confirms, so the last tea is poured once" with scenarios {
  with_tool(() => {
    result =
      run_command("tea tea --gap 0s --stations 4 --cut 1,2@0s-1m --stock tea-leaves=1 --plans")
    timeline = """
        0.000s  station 1 plans    #1 tea         tea leaves 1, kettle 1
        0.000s  station 2 plans    #2 tea         tea leaves 1, kettle 1
        0.114s  station 2 plans    #1 tea         on hold for tea leaves
        0.176s  station 1 plans    #2 tea         on hold for tea leaves
       60.173s  station 1 is elected leader
       60.355s  station 4 plans    #1 tea         tea leaves 1, kettle 1
       60.355s  station 4 plans    #2 tea         on hold for tea leaves
       60.385s  station 3 plans    #1 tea         tea leaves 1, kettle 1
       60.385s  station 3 plans    #2 tea         on hold for tea leaves
       60.476s  station 1 confirms #1 tea         POUR: tea leaves 1, kettle 1 (saved 60.476s)
       60.476s  station 1 confirms #2 tea         SOLD OUT: not enough tea leaves
       60.530s  station 4 confirms #1 tea         tea leaves 1, kettle 1 (saved 0.174s)
       60.530s  station 4 confirms #2 tea         SOLD OUT: not enough tea leaves
       60.573s  station 2 reverses #1 tea         on hold for tea leaves -> tea leaves 1, kettle 1
       60.573s  station 2 reverses #2 tea         tea leaves 1, kettle 1 -> on hold for tea leaves
       60.573s  station 2 confirms #1 tea         tea leaves 1, kettle 1 (saved 0.000s)
       60.573s  station 2 confirms #2 tea         SOLD OUT: not enough tea leaves
       60.638s  station 3 confirms #1 tea         tea leaves 1, kettle 1 (saved 0.253s)
       60.638s  station 3 confirms #2 tea         SOLD OUT: not enough tea leaves
      """
    expect result == success(Printout {
      timeline,
      totals: [
        Totals { confirmed: 2, sold_out: 1, saved: 60.476s },
        Totals { confirmed: 2, sold_out: 1, reversals: 2, misled: 121.032s },
        Totals { confirmed: 2, sold_out: 1, saved: 0.253s },
        Totals { confirmed: 2, sold_out: 1, saved: 0.174s },
      ],
      average_saving: 15.226s,
    })
  })
}

test "a drink is poured within seconds of reaching a station that once had a long cut"
    with scenarios {
  set_time_limit(120s)
  with_tool(() => {
    cuts = "--cut 3@0s-8h --cut 2@479m-490m --cut 1@485m-24h"
    result = replay_of(teas(480) + "489m 2 latte\n", "{cuts} --screen 2")
    expect result.exit_code == 0
    poured = result.stdout.lines().filter(line => line.contains("#481 latte     POUR"))
    expect poured.size == 1
    seconds = poured[0].cut('.').0.to_int() else panic("a line begins with its time")
    expect 29_400 <= seconds < 29_410
  })
}

test "a majority settles a drink without waiting for a restock that's cut off" with scenarios {
  with_tool(() => {
    file = teas(60) + "66m 1 restock milk 2\n69m 2 latte\n"
    cuts = "--cut 3@0s-1h --cut 2@59m-70m --cut 1@65m-80m"
    expect replay_of(file, "--quiet --stock milk=0 --stock tea-leaves=0 {cuts}")
      == success(Printout {
        totals: [
          Totals { confirmed: 62, sold_out: 61 },
          Totals { confirmed: 62, sold_out: 61 },
          Totals { confirmed: 62, sold_out: 61 },
        ],
        stock: [
          Stock { of: "beans", opening: 1, left: 1 },
          Stock { of: "milk", restocked: 2, left: 2 },
        ],
      })
  })
}
