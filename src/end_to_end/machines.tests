// Replays that stop and start machines.
import server/scenarios
import /src/main { replay_of, with_tool }
import ./printout { Printout, Stock, Totals, success }

test "a drink that needs a stopped machine takes nothing" with scenarios {
  with_tool(() => {
    file = """
      0s 1 oat-latte
      1s 1 stop steamer
      2s 1 espresso
      3s 1 cocoa
      4s 1 stop espresso-machine
      5s 1 oat-latte
      6s 1 start espresso-machine
      7s 1 oat-latte
      8s 1 start steamer
      9s 1 oat-latte
      """
    timeline = """
        0.000s  station 1 plans    #1 oat latte   beans 1, oat milk 1-2, espresso machine 1, steamer 1
        0.000s  station 1 confirms #1 oat latte   POUR: beans 1, oat milk 1-2, espresso machine 1, steamer 1 (saved 0.000s)
        1.000s  station 1 plans    #2 stop        steamer
        1.000s  station 1 confirms #2 stop        steamer
        2.000s  station 1 plans    #3 espresso    beans 2, espresso machine 2
        2.000s  station 1 confirms #3 espresso    POUR: beans 2, espresso machine 2 (saved 0.000s)
        3.000s  station 1 plans    #4 cocoa       on hold for chocolate
        3.000s  station 1 confirms #4 cocoa       SOLD OUT: not enough chocolate
        4.000s  station 1 plans    #5 stop        espresso machine
        4.000s  station 1 confirms #5 stop        espresso machine
        5.000s  station 1 plans    #6 oat latte   on hold for espresso machine
        5.000s  station 1 confirms #6 oat latte   SOLD OUT: espresso machine is stopped
        6.000s  station 1 plans    #7 start       espresso machine
        6.000s  station 1 confirms #7 start       espresso machine
        7.000s  station 1 plans    #8 oat latte   on hold for steamer
        7.000s  station 1 confirms #8 oat latte   SOLD OUT: steamer is stopped
        8.000s  station 1 plans    #9 start       steamer
        8.000s  station 1 confirms #9 start       steamer
        9.000s  station 1 plans    #10 oat latte  beans 3, oat milk 3-4, espresso machine 3, steamer 2
        9.000s  station 1 confirms #10 oat latte  POUR: beans 3, oat milk 3-4, espresso machine 3, steamer 2 (saved 0.000s)
      """
    expect replay_of(file, "--stations 1 --stock chocolate=0 --plans") == success(Printout {
      timeline,
      totals: [Totals { confirmed: 10, sold_out: 3 }],
      average_saving: 0s,
      stock: [
        Stock { of: "beans", opening: 5, used: 3, left: 2 },
        Stock { of: "milk", opening: 1, left: 1 },
        Stock { of: "oat milk", opening: 8, used: 4, left: 4 },
      ],
    })
  })
}

test "a stop that's agreed after a newer start is overtaken" with scenarios {
  with_tool(() => {
    file = """
      0s 2 stop steamer
      100ms 1 start steamer
      200ms 2 latte
      """
    timeline = """
        0.000s  station 2 plans    #1 stop        steamer
        0.200s  station 2 plans    #3 latte       on hold for steamer
        0.638s  station 2 reverses #1 stop        steamer -> steamer (overtaken)
        0.638s  station 2 reverses #3 latte       on hold for steamer -> beans 1, milk 1-2, espresso machine 1, steamer 1
        0.638s  station 2 confirms #2 start       steamer
        0.987s  station 2 confirms #1 stop        steamer (overtaken)
        0.987s  station 2 confirms #3 latte       POUR: beans 1, milk 1-2, espresso machine 1, steamer 1 (saved 0.350s)
      """
    expect replay_of(file, "--cut 2@0s-500ms --screen 2 --plans") == success(Printout {
      timeline,
      totals: [
        Totals { confirmed: 3, saved: 0.238s },
        Totals { confirmed: 3, reversals: 2, saved: 0.350s, misled: 1.075s },
        Totals { confirmed: 3, saved: 0.237s },
      ],
      average_saving: 0.275s,
      stock: [
        Stock { of: "beans", opening: 1, used: 1 },
        Stock { of: "milk", opening: 2, used: 2 },
      ],
    })
  })
}
