// Rushes of random or listed drinks, on a network with no faults.
import server/scenarios
import /src/main { output_of, with_tool }

test "a rush prints confirmations, reversals and the time saved" with scenarios {
  with_tool(() => {
    output = output_of("")
    expect output.count(" confirms ") == 3 * 12
    expect output.count("POUR") + output.count("SOLD OUT") / 3 == 12
    expect output.contains(" reverses ") and output.contains("time saved")
    expect output_of("--seed 1") == output and output_of("--seed 2") != output
  })
}

test "options choose what's shown" with scenarios {
  with_tool(() => {
    expect output_of("tea").count(" plans ") == 0
    expect output_of("tea --plans --screen 1").count(" plans ") == 1
    expect output_of("--quiet --stations 5").lines().size == 7
    expect output_of("--tickets 0").ends_with("No drinks were poured.\n")
  })
}

test "listed drinks are all poured unless the stock is lowered" with scenarios {
  with_tool(() => {
    expect output_of("latte latte latte").count("POUR") == 3
    expect output_of("latte latte latte --stock milk=5").count("POUR") == 2
  })
}

test "tickets that cross are reversed only if they compete" with scenarios {
  with_tool(() => {
    expect output_of("latte tea --gap 0s --screen 2").count(" reverses ") == 0
    expect output_of("latte cocoa --gap 0s --screen 2").count(" reverses ") == 2
  })
}

const last_milk: [u8] = embed "../../test/last_milk.out"

test "the README's race for the last of the milk" with scenarios {
  with_tool(() => {
    output = output_of("latte latte tea --gap 0s --stock milk=2 --screen 2 --plans")
    expect output.bytes == last_milk
  })
}
