// The command line, and the rush that it asks for.
import cli
import random { Rng }
import ./chance { rng_for }
import ./menu { Drink, Resource, Tally, Ticket, need }
import ./network { Conditions, Cut, Percent, Span }
import ./notation { parse_span, parse_station }
import ./replay { read_orders }
import ./rush { Rush, StationCount }
import ./timetable { Order }

const default_tickets = 12
const default_gap = 100ms

// People number the stations from 1.
pub type StationNumber = Int where it >= 1

// Simulates a rush at a coffee bar whose stations plan tickets before they agree on the order.
pub data Options {
  drinks: List<Drink>,            // espresso, latte, oat-latte, cocoa, tea or smoothie
  tickets: Size?,                 // how many random drinks to order, in place of 12
  gap: Span?,                     // the average time between orders (100ms by default)
  replay: cli.File?,              // take the tickets from a file, with lines such as 1.5s 2 latte
  stock: List<(Resource, Size)>,  // the portions of an ingredient at opening
  stations: StationNumber = 3,    // how many stations there are
  delay: Span = 200ms,            // the longest that a packet takes
  loss: Percent = 0,              // the percentage of packets that are lost
  repeats: Percent = 0,           // the percentage of packets that are sent twice
  cuts: List<Text>,               // cut stations off from the rest, as in 1,2@3s-5s
  seed: Int = 1,                  // the same seed gives the same rush
  screen: StationNumber?,         // leave the other stations out of the timeline
  plans: Bool,                    // show tentative plans too
  quiet: Bool,                    // print only the totals
}

pub Options is cli.Cli {
  drinks as "DRINK",
  replay as "--replay FILE",
  stock as "--stock INGREDIENT=N",
  cuts as "--cut CUT",
  screen as "--screen STATION"
}

pub table Mistake    | message: LogLine {
  drinks_and_tickets | "give either --tickets or a list of drinks"
  replay_and_orders  | "--replay can't be given with drinks, --tickets or --gap"
  too_long           | "the orders must fit in a year, so lower --tickets or --gap"
  stock_of_a_machine | "--stock is for ingredients, and not machines"
  too_many_stations  | "--stations is more than memory could hold"
  no_such_screen     | "--screen is above --stations"
  bad_cut            | "--cut needs stations, a start and a later end, as in 1,2@3s-5s"
  no_such_station    | "--cut names a station that doesn't exist"
}

// Where the tickets come from.
type Source = random(tickets: Size) | listed(List<Drink>) | replayed(Path)

pub fn Options.rush(self) -> Rush {
  if @screen is some(number) and number > @stations { fail Mistake.no_such_screen }
  stations = StationCount.of(@stations) else fail Mistake.too_many_stations
  cuts = @cuts.map(text => parse_cut(text, stations))
  conditions = Conditions { max_delay: @delay, loss: @loss, repeats: @repeats, cuts }
  source = @source()
  if @stock.any(((resource, _)) => not resource.is_ingredient) { fail Mistake.stock_of_a_machine }

  orders = match source {
    :random(tickets) =>
      @orders_in_turn(tickets, (_, edit rng) => Drink.all[rng.below(Drink.all.size)])
    :listed(drinks) => @orders_in_turn(drinks.size, (index, edit _rng) => drinks[index])
    :replayed(path) => read_orders(path, stations)
  }

  Rush { stations, stock: @opening_stock(source, orders), orders, conditions, seed: @seed }
}

fn Options.source(self) -> Source {
  if @replay is some(file) {
    gives_orders = not @drinks.is_empty() or @tickets is not none or @gap is not none
    if gives_orders { fail Mistake.replay_and_orders }
    return :replayed(file.path())
  }

  if @drinks.is_empty() { return :random(@tickets else default_tickets) }
  if @tickets is not none { fail Mistake.drinks_and_tickets }
  :listed(@drinks)
}

// Orders that the stations take in turn, --gap apart on average. `drink_for` is given each order's
// index, and the random numbers from which the gaps are drawn.
fn Options.orders_in_turn(
  self,
  tickets: Size,
  drink_for: fn(Size, edit Rng) -> Drink,
) -> List<Order> {
  gap = @gap else default_gap
  if Span.of(gap * tickets) is none { fail Mistake.too_long }
  var rng = rng_for(:orders, @seed), at = 0s, orders = List<Order>()
  for index in 0..tickets {
    drink = drink_for(index, edit rng)
    orders.push(Order {
      at,
      ticket: Ticket { number: index + 1, request: :drink(drink), taken_at: index % @stations },
    })

    at += rng.between(0, 2 * gap.micros()) * 1us
  }

  orders
}

// Unless it's told otherwise, the bar stocks what it expects to need. That's enough for drinks that
// are listed or replayed, but random ones usually use something up.
fn Options.opening_stock(self, source: Source, orders: [Order]) -> Tally {
  var stock = Tally()
  for ingredient in Resource.all.filter(resource => resource.is_ingredient) {
    portions = if source is :random(_) {
      (Drink.all.sum(drink => need(drink, ingredient)) * orders.size).ceil_div(Drink.all.size)
    } else {
      orders.sum(order => order.ticket.request.need(ingredient))
    }

    stock.set(ingredient, portions)
  }

  for (ingredient, portions) in @stock { stock.set(ingredient, portions) }

  stock
}

fn parse_cut(text: Str, station_count: StationCount) -> Cut {
  (numbers, some(times)) = text.cut('@') else fail Mistake.bad_cut
  (start, some(end)) = times.cut('-') else fail Mistake.bad_cut
  (some(from), some(until)) = (parse_span(start), parse_span(end)) else fail Mistake.bad_cut
  if until <= from { fail Mistake.bad_cut }

  stations = numbers.split(',').map(digits => parse_station(digits, station_count)) catch bad {
    fail match bad {
      :not_a_number => Mistake.bad_cut
      :out_of_range => Mistake.no_such_station
    }
  }

  Cut { stations, from, until }
}
