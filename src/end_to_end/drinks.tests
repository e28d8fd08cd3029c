// Rushes of random or listed drinks, on a network with no faults.
import server/scenarios { run_command }
import /src/main { output_of, with_tool }
import ./printout { Printout, Totals, success }

test "a rush prints confirmations, reversals and the time saved" with scenarios {
  with_tool(() => {
    output = output_of("")
    expect output.count(" confirms ") == 3 * 12
    expect output.count("POUR") + output.count("SOLD OUT") / 3 == 12
    expect output.contains(" reverses ") and output.contains("time saved")
    expect output_of("--seed 1") == output and output_of("--seed 2") != output
  })
}

test "the default rush reverses some drinks, and sells out of others" with scenarios {
  with_tool(() => {
    result = run_command("--screen 2")
    timeline = """
        0.409s  station 2 reverses #1 oat latte   beans 2 -> 1, espresso machine 2 -> 1
        0.409s  station 2 reverses #2 espresso    beans 1 -> 2, espresso machine 1 -> 2
        0.409s  station 2 confirms #1 oat latte   beans 1, oat milk 1-2, espresso machine 1, steamer 1 (saved 0.000s)
        0.443s  station 2 confirms #2 espresso    POUR: beans 2, espresso machine 2 (saved 0.034s)
        0.591s  station 2 reverses #4 oat latte   beans 4 -> 3, oat milk 5-6 -> 3-4, espresso machine 4 -> 3, steamer 3 -> 2
        0.591s  station 2 reverses #3 oat latte   beans 3 -> 4, oat milk 3-4 -> 5-6, espresso machine 3 -> 4, steamer 2 -> 3
        0.591s  station 2 confirms #4 oat latte   beans 3, oat milk 3-4, espresso machine 3, steamer 2 (saved 0.000s)
        0.591s  station 2 confirms #3 oat latte   beans 4, oat milk 5-6, espresso machine 4, steamer 3 (saved 0.000s)
        0.851s  station 2 confirms #6 latte       beans 5, milk 1-2, espresso machine 5, steamer 4 (saved 0.347s)
        0.851s  station 2 confirms #5 tea         POUR: tea leaves 1, kettle 1 (saved 0.479s)
        0.851s  station 2 confirms #7 tea         tea leaves 2, kettle 2 (saved 0.285s)
        0.892s  station 2 confirms #8 espresso    POUR: beans 6, espresso machine 6 (saved 0.327s)
        1.033s  station 2 confirms #9 smoothie    SOLD OUT: not enough oat milk
        1.033s  station 2 confirms #10 tea        SOLD OUT: not enough tea leaves
        1.480s  station 2 confirms #11 smoothie   SOLD OUT: not enough oat milk
        1.480s  station 2 confirms #12 oat latte  SOLD OUT: not enough beans
      """
    expect result == success(Printout {
      timeline,
      totals: [
        Totals { confirmed: 12, sold_out: 4, saved: 1.661s },
        Totals { confirmed: 12, sold_out: 4, reversals: 4, saved: 1.472s, misled: 1.030s },
        Totals { confirmed: 12, sold_out: 4, reversals: 5, saved: 1.175s, misled: 1.311s },
      ],
      average_saving: 0.179s,
    })
  })
}

test "options choose what's shown" with scenarios {
  with_tool(() => {
    expect output_of("tea").count(" plans ") == 0
    expect output_of("tea --plans --screen 1").count(" plans ") == 1
    expect output_of("--quiet --stations 5").lines().size == 7
    expect output_of("--tickets 0").ends_with("No drinks were poured.\n")
  })
}

test "listed drinks are all poured unless the stock is lowered" with scenarios {
  with_tool(() => {
    expect output_of("latte latte latte").count("POUR") == 3
    expect output_of("latte latte latte --stock milk=5").count("POUR") == 2
  })
}

test "tickets that cross are reversed only if they compete" with scenarios {
  with_tool(() => {
    expect output_of("latte tea --gap 0s --screen 2").count(" reverses ") == 0
    expect output_of("latte cocoa --gap 0s --screen 2").count(" reverses ") == 2
  })
}

test "two drinks that share nothing keep their plans when they cross" with scenarios {
  with_tool(() => {
    result = run_command("latte tea --gap 0s --screen 2 --plans")
    timeline = """
        0.000s  station 2 plans    #2 tea         tea leaves 1, kettle 1
        0.114s  station 2 plans    #1 latte       beans 1, milk 1-2, espresso machine 1, steamer 1
        0.365s  station 2 confirms #1 latte       beans 1, milk 1-2, espresso machine 1, steamer 1 (saved 0.251s)
        0.370s  station 2 confirms #2 tea         POUR: tea leaves 1, kettle 1 (saved 0.370s)
      """
    expect result == success(Printout {
      timeline,
      totals: [
        Totals { confirmed: 2, saved: 0.425s },
        Totals { confirmed: 2, saved: 0.621s },
        Totals { confirmed: 2, saved: 0.539s },
      ],
      average_saving: 0.264s,
    })
  })
}

test "two drinks that compete swap their portions and turns when they cross" with scenarios {
  with_tool(() => {
    result = run_command("latte cocoa --gap 0s --screen 2 --plans")
    timeline = """
        0.000s  station 2 plans    #2 cocoa       milk 1, chocolate 1, steamer 1
        0.114s  station 2 plans    #1 latte       beans 1, milk 2-3, espresso machine 1, steamer 2
        0.365s  station 2 reverses #1 latte       milk 2-3 -> 1-2, steamer 2 -> 1
        0.365s  station 2 reverses #2 cocoa       milk 1 -> 3, steamer 1 -> 2
        0.365s  station 2 confirms #1 latte       beans 1, milk 1-2, espresso machine 1, steamer 1 (saved 0.000s)
        0.370s  station 2 confirms #2 cocoa       POUR: milk 3, chocolate 1, steamer 2 (saved 0.005s)
      """
    expect result == success(Printout {
      timeline,
      totals: [
        Totals { confirmed: 2, saved: 0.425s },
        Totals { confirmed: 2, reversals: 2, saved: 0.005s, misled: 0.616s },
        Totals { confirmed: 2, saved: 0.539s },
      ],
      average_saving: 0.162s,
    })
  })
}

test "a repair spreads to a drink that shares nothing with the one that's sold out" with scenarios {
  with_tool(() => {
    result =
      run_command("oat-latte smoothie espresso --gap 0s --stock oat-milk=2 --screen 2 --plans")
    timeline = """
        0.000s  station 2 plans    #2 smoothie    oat milk 1, fruit 1, blender 1
        0.034s  station 2 plans    #3 espresso    beans 1, espresso machine 1
        0.081s  station 2 plans    #1 oat latte   on hold for oat milk
        0.412s  station 2 reverses #1 oat latte   on hold for oat milk -> beans 1, oat milk 1-2, espresso machine 1, steamer 1
        0.412s  station 2 reverses #2 smoothie    oat milk 1, fruit 1, blender 1 -> on hold for oat milk
        0.412s  station 2 reverses #3 espresso    beans 1 -> 2, espresso machine 1 -> 2
        0.412s  station 2 confirms #1 oat latte   beans 1, oat milk 1-2, espresso machine 1, steamer 1 (saved 0.000s)
        0.412s  station 2 confirms #2 smoothie    SOLD OUT: not enough oat milk
        0.412s  station 2 confirms #3 espresso    beans 2, espresso machine 2 (saved 0.000s)
      """
    expect result == success(Printout {
      timeline,
      totals: [
        Totals { confirmed: 3, sold_out: 1, saved: 0.467s },
        Totals { confirmed: 3, sold_out: 1, reversals: 3, misled: 1.121s },
        Totals { confirmed: 3, sold_out: 1, reversals: 2, saved: 0.137s, misled: 0.556s },
      ],
      average_saving: 0.101s,
    })
  })
}

const last_milk: [u8] = embed "../../test/last_milk.out"

test "the README's race for the last of the milk" with scenarios {
  with_tool(() => {
    output = output_of("latte latte tea --gap 0s --stock milk=2 --screen 2 --plans")
    expect output.bytes == last_milk
  })
}
