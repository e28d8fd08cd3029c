// The command line, and the rush that it asks for.
import cli
import random
import ./menu { Drink, Resource, Tally, Ticket, need }
import ./network { Conditions, Span }
import ./rush { Order, Rush, StationCount }

const default_tickets = 12

// People number the stations from 1.
pub type StationNumber = Int where it >= 1

// Simulates a rush at a coffee bar whose stations plan tickets before they agree on the order.
pub data Options {
  drinks: List<Drink>,            // espresso, latte, oat-latte, cocoa, tea or smoothie
  tickets: Size?,                 // how many random drinks to order, in place of 12
  gap: Span = 100ms,              // the average time between orders
  stock: List<(Resource, Size)>,  // the portions of an ingredient at opening
  stations: StationCount = 3,     // how many stations there are
  delay: Span = 200ms,            // the longest that a packet takes
  seed: Int = 1,                  // the same seed gives the same rush
  screen: StationNumber?,         // leave the other stations out of the timeline
  plans: Bool,                    // show tentative plans too
  quiet: Bool,                    // print only the totals
}

pub Options is cli.Cli {
  drinks as "DRINK", stock as "--stock INGREDIENT=N", screen as "--screen STATION"
}

pub table Mistake    | message: LogLine {
  drinks_and_tickets | "give either --tickets or a list of drinks"
  too_long           | "the orders must fit in a year, so lower --tickets or --gap"
  stock_of_a_machine | "--stock is for ingredients, and not machines"
  no_such_screen     | "--screen is above --stations"
}

pub fn Options.rush(self) -> Rush {
  if @screen is some(number) and number > @stations { fail Mistake.no_such_screen }
  conditions = Conditions { max_delay: @delay }
  Rush { stations: @stations, stock: @opening_stock(), orders: @orders(), conditions, seed: @seed }
}

fn Options.ticket_count(self) -> Size {
  if @drinks.is_empty() { return @tickets else default_tickets }
  if @tickets is not none { fail Mistake.drinks_and_tickets }
  @drinks.size
}

// The stations take the orders in turn.
fn Options.orders(self) -> List<Order> {
  count = @ticket_count()
  if Span.of(@gap * count) is none { fail Mistake.too_long }
  var rng = random.new(@seed), at = 0s, orders = List<Order>()
  for index in 0..count {
    drink = if @drinks.is_empty() { Drink.all[rng.below(Drink.all.size)] } else { @drinks[index] }
    orders.push(Order {
      at,
      ticket: Ticket { number: index + 1, drink, taken_at: index % @stations },
    })

    at += rng.between(0, 2 * @gap.micros()) * 1us
  }

  orders
}

// Unless it's told otherwise, the bar stocks what it expects to need. That's enough for drinks that
// are listed, but random ones usually use something up.
fn Options.opening_stock(self) -> Tally {
  expected = if @drinks.is_empty() { Drink.all[..] } else { @drinks[..] }
  var stock = Tally()
  for ingredient in Resource.all.filter(resource => resource.is_ingredient) {
    portions = expected.sum(drink => need(drink, ingredient))
    stock.set(ingredient, (portions * @ticket_count()).ceil_div(expected.size))
  }

  for (resource, portions) in @stock {
    if not resource.is_ingredient { fail Mistake.stock_of_a_machine }
    stock.set(resource, portions)
  }

  stock
}
