// Reads the tickets of a real rush from a file. Each line has a time, a station and a drink
// or a change to the bar.
import io
import ./menu { Amount, Drink, Ingredient, Machine, Request, Resource, ShelfCount, Ticket }
import ./notation { parse_span, parse_station }
import ./rush { StationCount }
import ./timetable { Order }

const separators = ascii_set(" \t")

pub table Problem    | message: LogLine {
  stray_cr           | "lines must end in LF or CR LF, and hold no other CR"
  not_utf8           | "this isn't UTF-8"
  too_few_fields     | "expected a time, a station, and a drink or a change"
  bad_time           | "the time must be from 0s to a year, as in 1.5s or 2m"
  earlier_time       | "the time is before that of the ticket above"
  no_such_station    | "the station must be a number from 1 to --stations"
  bad_request        | "expected a drink, restock, spoil or count INGREDIENT N, or stop or start MACHINE"
  no_such_ingredient | "expected an ingredient, such as milk or tea-leaves"
  no_such_machine    | "expected a machine, such as steamer or espresso-machine"
  bad_amount         | "the amount must be from 1 to 1000000"
  bad_count          | "the count must be from 0 to 1000000"
}

pub data BadLine { number: Int, problem: Problem }

pub fn read_orders(path: Path, stations: StationCount) -> List<Order> {
  var orders = List<Order>(), number = 0
  io.reader(path).each_line(line => {
    number += 1
    add_line(edit orders, line, stations) catch problem { fail BadLine { number, problem } }
  })

  orders
}

fn add_line(edit orders: List<Order>, line: [u8], stations: StationCount) {
  // This comes first, or a comment could hide the lines that such CRs were meant to end.
  if line.has('\r') { fail Problem.stray_cr }

  // A comment may be in any encoding.
  if line.get(line.skip(0, separators)) is none | some('#') { return }
  text = line.utf8() else fail Problem.not_utf8
  fields = text.split_in(separators).filter(field => not field.is_empty())
  [time, digits, _, ..] = fields else fail Problem.too_few_fields

  at = parse_span(time) else fail Problem.bad_time
  if orders.last() is some(above) and at < above.at { fail Problem.earlier_time }
  taken_at = parse_station(digits, stations) catch _ { fail Problem.no_such_station }
  request = parse_request(fields[2..])
  orders.push(Order { at, ticket: Ticket { number: orders.size + 1, request, taken_at } })
}

fn parse_request(fields: [Str]) -> Request {
  match fields {
    ["restock", name, digits] => :restock(parse_ingredient(name), parse_amount(digits))
    ["spoil", name, digits] => :spoil(parse_ingredient(name), parse_amount(digits))
    ["count", name, digits] => :count(parse_ingredient(name), parse_count(digits))
    ["stop", name] => :stop(parse_machine(name))
    ["start", name] => :start(parse_machine(name))
    [name] => :drink(Drink.from_name(case_name(name)) else fail Problem.bad_request)
    else => fail Problem.bad_request
  }
}

fn parse_ingredient(name: Str) -> Ingredient {
  resource = Resource.from_name(case_name(name)) else fail Problem.no_such_ingredient
  Ingredient.of(resource) else fail Problem.no_such_ingredient
}

fn parse_machine(name: Str) -> Machine {
  resource = Resource.from_name(case_name(name)) else fail Problem.no_such_machine
  Machine.of(resource) else fail Problem.no_such_machine
}

fn parse_amount(digits: Str) -> Amount {
  number = digits.to_int() else fail Problem.bad_amount
  Amount.of(number) else fail Problem.bad_amount
}

fn parse_count(digits: Str) -> ShelfCount {
  number = digits.to_int() else fail Problem.bad_count
  ShelfCount.of(number) else fail Problem.bad_count
}

// The command line takes both oat-latte and oat_latte.
fn case_name(name: Str) -> Text { name.replace("-", "_") }
