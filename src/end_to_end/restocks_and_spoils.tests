// Replays that add portions, or throw them away.
import server/scenarios
import /src/main { replay_of, with_tool }
import ./printout { Printout, Stock, Totals, success }

test "a restock doesn't rescue a drink that's ahead of it" with scenarios {
  with_tool(() => {
    lines = [
      "# Monday, one till",
      "0s 1 latte",
      "1.5s 1 latte",
      "",
      "20s\t1\trestock milk 4",
      "30s   1 latte",
      "2m 1 cocoa",
      "2m 1 latte",
    ]
    file = lines.join("\n") + "\n"
    timeline = """
        0.000s  station 1 confirms #1 latte       POUR: beans 1, milk 1-2, espresso machine 1, steamer 1 (saved 0.000s)
        1.500s  station 1 confirms #2 latte       SOLD OUT: not enough milk
       20.000s  station 1 confirms #3 restock     milk +4
       30.000s  station 1 confirms #4 latte       POUR: beans 2, milk 3-4, espresso machine 2, steamer 2 (saved 0.000s)
      120.000s  station 1 confirms #5 cocoa       POUR: milk 5, chocolate 1, steamer 3 (saved 0.000s)
      120.000s  station 1 confirms #6 latte       POUR: beans 3, milk 6-7, espresso machine 3, steamer 4 (saved 0.000s)
      """
    expect replay_of(file, "--stations 1 --stock milk=3") == success(Printout {
      timeline,
      totals: [Totals { confirmed: 6, sold_out: 1 }],
      average_saving: 0s,
      stock: [
        Stock { of: "beans", opening: 4, used: 3, left: 1 },
        Stock { of: "milk", opening: 3, restocked: 4, used: 7 },
        Stock { of: "chocolate", opening: 1, used: 1 },
      ],
    })
  })
}

test "a drink that counted on a restock is reversed if it's agreed ahead of it" with scenarios {
  with_tool(() => {
    file = """
      0s 1 latte
      0s 2 restock milk 4
      0s 3 cocoa
      """
    timeline = """
        0.000s  station 2 plans    #2 restock     milk +4
        0.034s  station 2 plans    #3 cocoa       milk 1, chocolate 1, steamer 1
        0.081s  station 2 plans    #1 latte       beans 1, milk 2-3, espresso machine 1, steamer 2
        0.412s  station 2 reverses #1 latte       beans 1, milk 2-3, espresso machine 1, steamer 2 -> on hold for milk
        0.412s  station 2 confirms #1 latte       SOLD OUT: not enough milk
        0.412s  station 2 confirms #2 restock     milk +4
        0.412s  station 2 confirms #3 cocoa       milk 1, chocolate 1, steamer 1 (saved 0.378s)
      """
    expect replay_of(file, "--stock milk=1 --screen 2 --plans") == success(Printout {
      timeline,
      totals: [
        Totals { confirmed: 3, sold_out: 1, saved: 0.207s },
        Totals { confirmed: 3, sold_out: 1, reversals: 1, saved: 0.378s, misled: 0.331s },
        Totals { confirmed: 3, sold_out: 1, saved: 0.488s },
      ],
      average_saving: 0.358s,
      stock: [
        Stock { of: "beans", opening: 1, left: 1 },
        Stock { of: "milk", opening: 1, restocked: 4, used: 1, left: 4 },
        Stock { of: "chocolate", opening: 1, used: 1 },
      ],
    })
  })
}

test "a spoil takes the next portions, or what's left" with scenarios {
  with_tool(() => {
    lines = [
      "0s 1 tea",
      "1s 1 spoil tea-leaves 1",
      "2s 1 spoil tea-leaves 9",
      "3s 1 spoil tea-leaves 2",
      "4s 1 tea",
      "5s 1 restock tea-leaves 2",
      "6s 1 tea",
    ]
    file = lines.join("\r\n") + "\r\n"
    timeline = """
        0.000s  station 1 confirms #1 tea         POUR: tea leaves 1, kettle 1 (saved 0.000s)
        1.000s  station 1 confirms #2 spoil       tea leaves 2
        2.000s  station 1 confirms #3 spoil       tea leaves 3-5
        3.000s  station 1 confirms #4 spoil       no tea leaves
        4.000s  station 1 confirms #5 tea         SOLD OUT: not enough tea leaves
        5.000s  station 1 confirms #6 restock     tea leaves +2
        6.000s  station 1 confirms #7 tea         POUR: tea leaves 6, kettle 2 (saved 0.000s)
      """
    expect replay_of(file, "--stations 1 --stock tea-leaves=5") == success(Printout {
      timeline,
      totals: [Totals { confirmed: 7, sold_out: 1 }],
      average_saving: 0s,
      stock: [Stock { of: "tea leaves", opening: 5, restocked: 2, used: 2, spoiled: 4, left: 1 }],
    })
  })
}

test "a spoil's reversal shows both details whole" with scenarios {
  with_tool(() => {
    file = """
      0s 1 latte
      0s 2 spoil milk 3
      0s 3 restock beans 5
      """
    timeline = """
        0.000s  station 2 plans    #2 spoil       milk 1-3
        0.034s  station 2 plans    #3 restock     beans +5
        0.081s  station 2 plans    #1 latte       on hold for milk
        0.412s  station 2 reverses #1 latte       on hold for milk -> beans 1, milk 1-2, espresso machine 1, steamer 1
        0.412s  station 2 reverses #2 spoil       milk 1-3 -> milk 3-4
        0.412s  station 2 confirms #1 latte       beans 1, milk 1-2, espresso machine 1, steamer 1 (saved 0.000s)
        0.412s  station 2 confirms #2 spoil       milk 3-4
        0.412s  station 2 confirms #3 restock     beans +5
      """
    expect replay_of(file, "--stock milk=4 --screen 2 --plans") == success(Printout {
      timeline,
      totals: [
        Totals { confirmed: 3, saved: 0.260s },
        Totals { confirmed: 3, reversals: 2, misled: 0.743s },
        Totals { confirmed: 3, saved: 0.205s },
      ],
      average_saving: 0.155s,
      stock: [
        Stock { of: "beans", opening: 1, restocked: 5, used: 1, left: 5 },
        Stock { of: "milk", opening: 4, used: 2, spoiled: 2 },
      ],
    })
  })
}
