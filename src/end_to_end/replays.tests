// How a replay takes its tickets and its opening stock from its file.
import server/scenarios
import /src/main { replay_of, with_tool }
import ./printout { Printout, Stock, Totals, success }

test "a replay takes each drink at its time and station, and stocks just enough" with scenarios {
  with_tool(() => {
    result = replay_of("1.5s 2 tea\n1.5s 2 tea\n2m 2 cocoa\n", "--plans --screen 2")
    expect result.exit_code == 0 and result.stdout.count("POUR") == 3
    expect result.stdout.lines().filter(line => line.contains(" plans ")) == [
      "  1.500s  station 2 plans    #1 tea         tea leaves 1, kettle 1",
      "  1.500s  station 2 plans    #2 tea         tea leaves 2, kettle 2",
      "120.000s  station 2 plans    #3 cocoa       milk 1, chocolate 1, steamer 1",
    ]
  })
}

test "a replay with no tickets still ends with the stock, even if it's quiet" with scenarios {
  with_tool(() => {
    expect replay_of("", "--quiet --stations 1 --stock milk=5") == success(Printout {
      totals: [Totals {}],
      stock: [Stock { of: "milk", opening: 5, left: 5 }],
    })
  })
}
