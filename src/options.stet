// The command line, and the rush that it asks for.
import cli
import time
import ./chance { rng_for }
import ./menu { Drink, Resource, Tally, Ticket, need }
import ./network { Conditions, Cut, Percent, Span }
import ./rush { Order, Rush, StationCount }

const default_tickets = 12

// People number the stations from 1.
pub type StationNumber = Int where it >= 1

// Simulates a rush at a coffee bar whose stations plan tickets before they agree on the order.
pub data Options {
  drinks: List<Drink>,            // espresso, latte, oat-latte, cocoa, tea or smoothie
  tickets: Size?,                 // how many random drinks to order, in place of 12
  gap: Span = 100ms,              // the average time between orders
  stock: List<(Resource, Size)>,  // the portions of an ingredient at opening
  stations: StationNumber = 3,    // how many stations there are
  delay: Span = 200ms,            // the longest that a packet takes
  loss: Percent = 0,              // the percentage of packets that are lost
  repeats: Percent = 0,           // the percentage of packets that are sent twice
  cuts: List<Text>,               // cut stations off from the rest, as in 1,2@3s-5s
  seed: Int = 1,                  // the same seed gives the same rush
  screen: StationNumber?,         // leave the other stations out of the timeline
  plans: Bool,                    // show tentative plans too
  quiet: Bool,                    // print only the totals
}

pub Options is cli.Cli {
  drinks as "DRINK",
  stock as "--stock INGREDIENT=N",
  cuts as "--cut CUT",
  screen as "--screen STATION"
}

pub table Mistake    | message: LogLine {
  drinks_and_tickets | "give either --tickets or a list of drinks"
  too_long           | "the orders must fit in a year, so lower --tickets or --gap"
  stock_of_a_machine | "--stock is for ingredients, and not machines"
  too_many_stations  | "--stations is more than memory could hold"
  no_such_screen     | "--screen is above --stations"
  bad_cut            | "--cut needs stations, a start and a later end, as in 1,2@3s-5s"
  no_such_station    | "--cut names a station that doesn't exist"
}

pub fn Options.rush(self) -> Rush {
  if @screen is some(number) and number > @stations { fail Mistake.no_such_screen }
  stations = StationCount.of(@stations) else fail Mistake.too_many_stations
  cuts = @cuts.map(text => parse_cut(text, stations))
  conditions = Conditions { max_delay: @delay, loss: @loss, repeats: @repeats, cuts }
  Rush { stations, stock: @opening_stock(), orders: @orders(), conditions, seed: @seed }
}

fn Options.ticket_count(self) -> Size {
  if @drinks.is_empty() { return @tickets else default_tickets }
  if @tickets is not none { fail Mistake.drinks_and_tickets }
  @drinks.size
}

// The stations take the orders in turn.
fn Options.orders(self) -> List<Order> {
  count = @ticket_count()
  if Span.of(@gap * count) is none { fail Mistake.too_long }
  var rng = rng_for(:orders, @seed), at = 0s, orders = List<Order>()
  for index in 0..count {
    drink = if @drinks.is_empty() { Drink.all[rng.below(Drink.all.size)] } else { @drinks[index] }
    orders.push(Order {
      at,
      ticket: Ticket { number: index + 1, drink, taken_at: index % @stations },
    })

    at += rng.between(0, 2 * @gap.micros()) * 1us
  }

  orders
}

// Unless it's told otherwise, the bar stocks what it expects to need. That's enough for drinks that
// are listed, but random ones usually use something up.
fn Options.opening_stock(self) -> Tally {
  expected = if @drinks.is_empty() { Drink.all[..] } else { @drinks[..] }
  var stock = Tally()
  for ingredient in Resource.all.filter(resource => resource.is_ingredient) {
    portions = expected.sum(drink => need(drink, ingredient))
    stock.set(ingredient, (portions * @ticket_count()).ceil_div(expected.size))
  }

  for (resource, portions) in @stock {
    if not resource.is_ingredient { fail Mistake.stock_of_a_machine }
    stock.set(resource, portions)
  }

  stock
}

fn parse_cut(text: Str, station_count: StationCount) -> Cut {
  (numbers, some(times)) = text.cut('@') else fail Mistake.bad_cut
  (start, some(end)) = times.cut('-') else fail Mistake.bad_cut
  (some(from), some(until)) = (parse_span(start), parse_span(end)) else fail Mistake.bad_cut
  if until <= from { fail Mistake.bad_cut }

  stations = numbers.split(',').map(digits => {
    number = digits.to_int() else fail Mistake.bad_cut
    if not (1 <= number <= station_count) { fail Mistake.no_such_station }
    Size(number - 1)
  })

  Cut { stations, from, until }
}

fn parse_span(text: Str) -> Span? { Span.of(try time.parse_duration(text)) }
