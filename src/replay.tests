import system { FakeDisk }

with Fs, Disk, FileInfo, FileControl = FakeDisk.new()

// The orders in a file, for three stations.
fn orders_in(contents: [u8]) -> List<Order> {
  io.save("rush.txt", contents)
  read_orders("rush.txt", 3)
}

fn order(at: Duration, number: Int, drink: Drink, station: Int) -> Order {
  Order { at, ticket: Ticket { number, request: :drink(drink), taken_at: station - 1 } }
}

test "tickets are numbered in the file's order, whatever is between them" {
  lines = [
    "# Monday", "0 3 oat-latte", "", " \t", "  # later", " 1.5s\t \t1  tea ", "1y 2 oat_latte",
  ]
  end = each("\n", "\r\n")
  expect orders_in(each("", "\u{feff}") + lines.join(end) + each("", end.bytes))
    == [order(0s, 1, :oat_latte, 3), order(1.5s, 2, :tea, 1), order(365 * 24h, 3, :oat_latte, 2)]
}

test "a line may be a change to the bar" {
  orders = orders_in("0s 1 restock oat-milk 1000000\n0s 1 spoil tea-leaves 1\n")
  expect orders.map(one => one.ticket.request)
    == [:restock(:oat_milk, 1_000_000), :spoil(:tea_leaves, 1)]
}

test "a count may be from 0 to a million" {
  orders = orders_in("0s 1 count oat-milk 0\n0s 1 count tea_leaves 1000000\n")
  expect orders.map(one => one.ticket.request)
    == [:count(:oat_milk, 0), :count(:tea_leaves, 1_000_000)]
}

test "a file may have no tickets" { expect orders_in(each("", "\n", "# closed\r\n")) == [] }

test "only a comment may be in another encoding" {
  latin1: [u8] = [0xe9]
  expect orders_in(concat(["# caf", latin1, "\n0s 1 tea"])).size == 1
  expect orders_in(concat(["\n0s 1 caf", latin1])) fails BadLine { number: 2, problem: :not_utf8 }
}

table Slip           | line: Str                   | problem: Problem {
  only_a_time        | "2s"                        | :too_few_fields
  no_request         | "2s 1"                      | :too_few_fields
  no_unit            | "2 1 tea"                   | :bad_time
  negative_time      | "-2s 1 tea"                 | :bad_time
  over_a_year        | "1y1us 1 tea"               | :bad_time
  backward           | "999ms 1 tea"               | :earlier_time
  station_0          | "2s 0 tea"                  | :no_such_station
  station_4          | "2s 4 tea"                  | :no_such_station
  station_in_words   | "2s one tea"                | :no_such_station
  unknown_drink      | "2s 1 mocha"                | :bad_request
  two_words          | "2s 1 oat latte"            | :bad_request
  trailing_comment   | "2s 1 tea # green"          | :bad_request
  no_amount          | "2s 1 restock milk"         | :bad_request
  two_amounts        | "2s 1 spoil milk 1 2"       | :bad_request
  unknown_ingredient | "2s 1 spoil cream 1"        | :no_such_ingredient
  restocked_machine  | "2s 1 restock steamer 1"    | :no_such_ingredient
  amount_0           | "2s 1 spoil milk 0"         | :bad_amount
  amount_too_large   | "2s 1 restock milk 1000001" | :bad_amount
  half_a_portion     | "2s 1 restock milk 1.5"     | :bad_amount
  restock_of_0       | "2s 1 restock milk 0"       | :bad_amount
  no_count           | "2s 1 count milk"           | :bad_request
  two_counts         | "2s 1 count milk 1 2"       | :bad_request
  counted_machine    | "2s 1 count steamer 1"      | :no_such_ingredient
  negative_count     | "2s 1 count milk -1"        | :bad_count
  count_too_large    | "2s 1 count milk 1000001"   | :bad_count
  count_in_words     | "2s 1 count milk three"     | :bad_count
  no_machine         | "2s 1 stop"                 | :bad_request
  amount_of_a_stop   | "2s 1 stop steamer 1"       | :bad_request
  unknown_machine    | "2s 1 start grinder"        | :no_such_machine
  stopped_ingredient | "2s 1 stop milk"            | :no_such_machine
  other_white_space  | "2s 1\u{c}tea"              | :too_few_fields
}

test "the first bad line is named, counting every line" (slip: Slip) {
  expect orders_in("# Tuesday\n1s 1 tea\n\n{slip.line}\nworse\n") fails BadLine {
    number: 4,
    problem: slip.problem,
  }
}

table Line | content: Str {
  ticket   | "0s 1 tea"
  comment  | "# rush"
  indented | "\t#"
  blank    | " "
}

table Ending | characters: Str {
  lf         | "\n"
  cr_lf      | "\r\n"
  cr         | "\r"
  cr_cr_lf   | "\r\r\n"
}

test "however its lines end, a file gives all its tickets or names the first wrong end" (
  lines: List<(Line, Ending)>,
) {
  file = lines.map(((line, ending)) => "{line.content}{ending.characters}").join("")
  match lines.find_where(((_, ending)) => ending is not :lf | :cr_lf) {
    some(at) => expect orders_in(file) fails BadLine { number: at + 1, .. }
    none => expect orders_in(file).size == lines.count(((line, _)) => line is :ticket)
  }
}
