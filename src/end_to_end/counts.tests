// Replays that count what's on the shelf: first at a lone station, and then where a count races
// other tickets.
import server/scenarios
import /src/main { replay_of, with_tool }
import ./printout { Printout, Stock, Totals, success }

test "drinks carry on after the portions that a count finds missing" with scenarios {
  with_tool(() => {
    file = """
      0s 1 latte
      40s 1 count milk 3
      50s 1 latte
      60s 1 latte
      70s 1 cocoa
      """
    timeline = """
        0.000s  station 1 confirms #1 latte       POUR: beans 1, milk 1-2, espresso machine 1, steamer 1 (saved 0.000s)
       40.000s  station 1 confirms #2 count       3 left, milk 3-5 missing
       50.000s  station 1 confirms #3 latte       POUR: beans 2, milk 6-7, espresso machine 2, steamer 2 (saved 0.000s)
       60.000s  station 1 confirms #4 latte       SOLD OUT: not enough milk
       70.000s  station 1 confirms #5 cocoa       POUR: milk 8, chocolate 1, steamer 3 (saved 0.000s)
      """
    expect replay_of(file, "--stations 1 --stock milk=8") == success(Printout {
      timeline,
      totals: [Totals { confirmed: 5, sold_out: 1 }],
      average_saving: 0s,
      stock: [
        Stock { of: "beans", opening: 3, used: 2, left: 1 },
        Stock { of: "milk", opening: 8, used: 5, spoiled: 3 },
        Stock { of: "chocolate", opening: 1, used: 1 },
      ],
    })
  })
}

test "a count may find none missing, or none left" with scenarios {
  with_tool(() => {
    file = """
      0s 1 count tea-leaves 3
      1s 1 tea
      2s 1 spoil tea-leaves 1
      3s 1 count tea-leaves 0
      4s 1 count tea-leaves 0
      5s 1 tea
      6s 1 restock tea-leaves 4
      7s 1 count tea-leaves 2
      8s 1 tea
      """
    timeline = """
        0.000s  station 1 confirms #1 count       3 left, no tea leaves missing
        1.000s  station 1 confirms #2 tea         POUR: tea leaves 1, kettle 1 (saved 0.000s)
        2.000s  station 1 confirms #3 spoil       tea leaves 2
        3.000s  station 1 confirms #4 count       0 left, tea leaves 3 missing
        4.000s  station 1 confirms #5 count       0 left, no tea leaves missing
        5.000s  station 1 confirms #6 tea         SOLD OUT: not enough tea leaves
        6.000s  station 1 confirms #7 restock     tea leaves +4
        7.000s  station 1 confirms #8 count       2 left, tea leaves 4-5 missing
        8.000s  station 1 confirms #9 tea         POUR: tea leaves 6, kettle 2 (saved 0.000s)
      """
    expect replay_of(file, "--stations 1") == success(Printout {
      timeline,
      totals: [Totals { confirmed: 9, sold_out: 1 }],
      average_saving: 0s,
      stock: [Stock { of: "tea leaves", opening: 3, restocked: 4, used: 2, spoiled: 4, left: 1 }],
    })
  })
}

test "a count may find billions of portions missing" with scenarios {
  with_tool(() => {
    file = """
      0s 1 count beans 1000000
      1s 1 espresso
      """
    timeline = """
        0.000s  station 1 confirms #1 count       1000000 left, beans 1-4999000000 missing
        1.000s  station 1 confirms #2 espresso    POUR: beans 4999000001, espresso machine 1 (saved 0.000s)
      """
    expect replay_of(file, "--stations 1 --stock beans=5000000000") == success(Printout {
      timeline,
      totals: [Totals { confirmed: 2 }],
      average_saving: 0s,
      stock: [
        Stock { of: "beans", opening: 5000000000, used: 1, spoiled: 4999000000, left: 999999 },
      ],
    })
  })
}

test "a count that's above what's left changes nothing, and shows what the bar has" with scenarios {
  with_tool(() => {
    result = replay_of("0s 1 latte\n1s 1 count milk 5\n2s 1 latte\n", "--stations 1 --stock milk=3")
    expect result.exit_code == 0
    lines = result.stdout.lines()
    expect lines[1] == "  1.000s  station 1 confirms #2 count       1 left, but milk counted as 5"
    expect lines[2] == "  2.000s  station 1 confirms #3 latte       SOLD OUT: not enough milk"
    expect lines.has("      milk        3          0     2        0     1")
  })
}

test "a count that's too high says what was counted, and one that matches doesn't" with scenarios {
  with_tool(() => {
    file = """
      # a miscount
      0s 1 count milk 0
      1s 1 count milk 8
      2s 1 latte
      3s 1 restock milk 8
      4s 1 count milk 8
      5s 1 latte
      6s 1 count tea-leaves 1
      """
    timeline = """
        0.000s  station 1 confirms #1 count       0 left, milk 1-8 missing
        1.000s  station 1 confirms #2 count       0 left, but milk counted as 8
        2.000s  station 1 confirms #3 latte       SOLD OUT: not enough milk
        3.000s  station 1 confirms #4 restock     milk +8
        4.000s  station 1 confirms #5 count       8 left, no milk missing
        5.000s  station 1 confirms #6 latte       POUR: beans 1, milk 9-10, espresso machine 1, steamer 1 (saved 0.000s)
        6.000s  station 1 confirms #7 count       0 left, but tea leaves counted as 1
      """
    with_cr_lf = file.replace("\n", "\r\n") + "\r\n"
    expect replay_of(with_cr_lf, "--stations 1 --stock milk=8") == success(Printout {
      timeline,
      totals: [Totals { confirmed: 7, sold_out: 1 }],
      average_saving: 0s,
      stock: [
        Stock { of: "beans", opening: 2, used: 1, left: 1 },
        Stock { of: "milk", opening: 8, restocked: 8, used: 2, spoiled: 8, left: 6 },
      ],
    })
  })
}

test "a count's reversal shows both details whole" with scenarios {
  with_tool(() => {
    file = """
      0s 1 latte
      0s 2 count milk 1
      0s 3 tea
      """
    timeline = """
        0.000s  station 2 plans    #2 count       1 left, milk 1-3 missing
        0.034s  station 2 plans    #3 tea         tea leaves 1, kettle 1
        0.081s  station 2 plans    #1 latte       on hold for milk
        0.412s  station 2 reverses #1 latte       on hold for milk -> beans 1, milk 1-2, espresso machine 1, steamer 1
        0.412s  station 2 reverses #2 count       1 left, milk 1-3 missing -> 1 left, milk 3 missing
        0.412s  station 2 confirms #1 latte       beans 1, milk 1-2, espresso machine 1, steamer 1 (saved 0.000s)
        0.412s  station 2 confirms #2 count       1 left, milk 3 missing
        0.412s  station 2 confirms #3 tea         tea leaves 1, kettle 1 (saved 0.378s)
      """
    expect replay_of(file, "--stock milk=4 --screen 2 --plans") == success(Printout {
      timeline,
      totals: [
        Totals { confirmed: 3, saved: 0.467s },
        Totals { confirmed: 3, reversals: 2, saved: 0.378s, misled: 0.743s },
        Totals { confirmed: 3, saved: 0.693s },
      ],
      average_saving: 0.256s,
      stock: [
        Stock { of: "beans", opening: 1, used: 1 },
        Stock { of: "milk", opening: 4, used: 2, spoiled: 1, left: 1 },
        Stock { of: "tea leaves", opening: 1, used: 1 },
      ],
    })
  })
}

test "a count is reversed if a restock is agreed ahead of it" with scenarios {
  with_tool(() => {
    file = """
      0s 1 restock milk 4
      0s 2 count milk 2
      0s 3 espresso
      """
    timeline = """
        0.000s  station 2 plans    #2 count       2 left, no milk missing
        0.034s  station 2 plans    #3 espresso    beans 1, espresso machine 1
        0.081s  station 2 plans    #1 restock     milk +4
        0.412s  station 2 reverses #2 count       2 left, no milk missing -> 2 left, milk 1-4 missing
        0.412s  station 2 confirms #1 restock     milk +4
        0.412s  station 2 confirms #2 count       2 left, milk 1-4 missing
        0.412s  station 2 confirms #3 espresso    beans 1, espresso machine 1 (saved 0.378s)
      """
    expect replay_of(file, "--stock milk=2 --screen 2 --plans") == success(Printout {
      timeline,
      totals: [
        Totals { confirmed: 3, saved: 0.207s },
        Totals { confirmed: 3, reversals: 1, saved: 0.378s, misled: 0.412s },
        Totals { confirmed: 3, saved: 0.488s },
      ],
      average_saving: 0.358s,
      stock: [
        Stock { of: "beans", opening: 1, used: 1 },
        Stock { of: "milk", opening: 2, restocked: 4, spoiled: 4, left: 2 },
      ],
    })
  })
}

test "a count is reversed if a drink that's agreed ahead makes it too high" with scenarios {
  with_tool(() => {
    file = """
      0s 1 latte
      0s 2 count milk 3
      0s 3 tea
      """
    timeline = """
        0.000s  station 2 plans    #2 count       3 left, milk 1 missing
        0.034s  station 2 plans    #3 tea         tea leaves 1, kettle 1
        0.081s  station 2 plans    #1 latte       beans 1, milk 2-3, espresso machine 1, steamer 1
        0.412s  station 2 reverses #1 latte       milk 2-3 -> 1-2
        0.412s  station 2 reverses #2 count       3 left, milk 1 missing -> 2 left, but milk counted as 3
        0.412s  station 2 confirms #1 latte       beans 1, milk 1-2, espresso machine 1, steamer 1 (saved 0.000s)
        0.412s  station 2 confirms #2 count       2 left, but milk counted as 3
        0.412s  station 2 confirms #3 tea         tea leaves 1, kettle 1 (saved 0.378s)
      """
    expect replay_of(file, "--stock milk=4 --screen 2 --plans") == success(Printout {
      timeline,
      totals: [
        Totals { confirmed: 3, saved: 0.467s },
        Totals { confirmed: 3, reversals: 2, saved: 0.378s, misled: 0.743s },
        Totals { confirmed: 3, saved: 0.693s },
      ],
      average_saving: 0.256s,
      stock: [
        Stock { of: "beans", opening: 1, used: 1 },
        Stock { of: "milk", opening: 4, used: 2, left: 2 },
        Stock { of: "tea leaves", opening: 1, used: 1 },
      ],
    })
  })
}

test "a count that's agreed after a newer restock is overtaken, and leaves the delivery"
    with scenarios {
  with_tool(() => {
    file = """
      1s 2 count milk 0
      1s 2 restock milk 20
      30s 1 latte
      """
    timeline = """
        1.000s  station 2 plans    #1 count       0 left, no milk missing
        1.000s  station 2 plans    #2 restock     milk +20
        1.373s  station 2 reverses #1 count       0 left, no milk missing -> milk (overtaken)
        1.373s  station 2 confirms #2 restock     milk +20
        1.438s  station 2 confirms #1 count       milk (overtaken)
       30.083s  station 2 plans    #3 latte       beans 1, milk 1-2, espresso machine 1, steamer 1
       30.224s  station 2 confirms #3 latte       beans 1, milk 1-2, espresso machine 1, steamer 1 (saved 0.141s)
      """
    expect replay_of(file, "--stock milk=0 --screen 2 --plans") == success(Printout {
      timeline,
      totals: [
        Totals { confirmed: 3, saved: 0.180s },
        Totals { confirmed: 3, reversals: 1, saved: 0.141s, misled: 0.373s },
        Totals { confirmed: 3, reversals: 1, saved: 0.217s, misled: 0.349s },
      ],
      average_saving: 0.179s,
      stock: [
        Stock { of: "beans", opening: 1, used: 1 },
        Stock { of: "milk", restocked: 20, used: 2, left: 18 },
      ],
    })
  })
}

test "a newer restock of another ingredient doesn't overtake a count" with scenarios {
  with_tool(() => {
    file = """
      1s 2 count milk 1
      1s 2 restock beans 20
      30s 1 latte
      """
    timeline = """
        1.373s  station 2 confirms #2 restock     beans +20
        1.438s  station 2 confirms #1 count       1 left, milk 1-3 missing
       30.224s  station 2 confirms #3 latte       SOLD OUT: not enough milk
      """
    expect replay_of(file, "--stock milk=4 --screen 2") == success(Printout {
      timeline,
      totals: [
        Totals { confirmed: 3, sold_out: 1 },
        Totals { confirmed: 3, sold_out: 1 },
        Totals { confirmed: 3, sold_out: 1 },
      ],
      stock: [
        Stock { of: "beans", opening: 1, restocked: 20, left: 21 },
        Stock { of: "milk", opening: 4, spoiled: 3, left: 1 },
      ],
    })
  })
}

test "a count that was overtaken can be taken again" with scenarios {
  with_tool(() => {
    file = """
      1s 2 count milk 1
      1s 2 restock milk 2
      30s 1 count milk 3
      """
    timeline = """
        1.373s  station 2 reverses #1 count       1 left, milk 1-3 missing -> milk (overtaken)
        1.373s  station 2 confirms #2 restock     milk +2
        1.438s  station 2 confirms #1 count       milk (overtaken)
       30.224s  station 2 confirms #3 count       3 left, milk 1-3 missing
      """
    expect replay_of(file, "--stock milk=4 --screen 2") == success(Printout {
      timeline,
      totals: [
        Totals { confirmed: 3 },
        Totals { confirmed: 3, reversals: 1, misled: 0.373s },
        Totals { confirmed: 3, reversals: 1, misled: 0.349s },
      ],
      stock: [Stock { of: "milk", opening: 4, restocked: 2, spoiled: 3, left: 3 }],
    })
  })
}
