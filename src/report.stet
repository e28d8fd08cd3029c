// Puts what the stations do into words: a timeline, and then the totals.
import unicode
import ./bar { Plan }
import ./menu { Request, Resource, StationId, Tally, Ticket }
import ./planner { Reversal }
import ./score { Microseconds, Score }
import ./station { Reaction }

pub type Report { scores: List<Score>, shows_plans: Bool }

pub fn Report.new(stations: Size, shows_plans: Bool) -> Report {
  Report { scores: List.filled(stations, Score()), shows_plans }
}

// Adds a reaction to the totals, and returns its lines of the timeline.
pub fn Report.record(edit self, now: Duration, id: StationId, reaction: Reaction) -> List<Text> {
  edit score = @scores[id]
  var events = List<Text>()
  if reaction.was_elected { events.push("is elected leader") }
  for reversal in reaction.reversals {
    score.reverse(now, reversal.now.ticket)
    events.push(event("reverses", reversal.now.ticket, describe_reversal(reversal)))
  }

  for plan in reaction.planned {
    score.plan(now, plan.ticket)
    if @shows_plans {
      events.push(event("plans", plan.ticket, describe_allocation(plan)))
    }
  }

  for plan in reaction.confirmed {
    saved = score.confirm(now, plan)
    events.push(event("confirms", plan.ticket, describe_confirmed(plan, id, saved)))
  }

  events.map(text => "{format_duration(now).pad_start(8)}  station {id + 1} {text}")
}

pub fn Report.totals(self) -> Text {
  var rows: List<List<Text>> = [
    ["station", "confirmed", "sold out", "reversals", "time saved", "time misled"],
  ]
  for id, score in @scores {
    rows.push([
      "{id + 1}",
      "{score.confirmed}",
      "{score.sold_out}",
      "{score.reversals}",
      format_microseconds(score.saved),
      format_microseconds(score.misled),
    ])
  }

  format_table(rows) + @average_saving()
}

fn Report.average_saving(self) -> Text {
  var saved: Microseconds = 0
  for score in @scores { saved += score.saved }
  drinks = @scores.sum(score => score.granted)
  if drinks == 0 { return "No drinks were poured.\n" }
  "On average, a drink's final plan was on screen {format_microseconds(saved / drinks)} before it was confirmed.\n"
}

fn event(verb: Str, ticket: Ticket, detail: Str) -> Text {
  name = "#{ticket.number} {ticket.request.title()}"
  "{verb.pad_end(8)} {name.pad_end(14)} {detail}"
}

fn describe_confirmed(plan: Plan, id: StationId, saved: Duration) -> Text {
  match plan.allocation {
    :short(ingredient) if ingredient.is_ingredient => "SOLD OUT: not enough {ingredient.title}"
    :short(machine) => "SOLD OUT: {machine.title} is stopped"
    :granted(first) => {
      action = if plan.ticket.taken_at == id { "POUR: " } else { "" }
      "{action}{shares(plan.ticket.request, first)} (saved {format_duration(saved)})"
    }
    else => describe_allocation(plan)  // A change to the bar reads the same once it's confirmed.
  }
}

// What a ticket gets, in words that promise nothing. A shortage may not last, so only
// describe_confirmed calls it sold out.
fn describe_allocation(plan: Plan) -> Text {
  match plan.allocation {
    :short(resource) => "on hold for {resource.title}"
    :granted(first) => shares(plan.ticket.request, first)
    :restocked(ingredient, amount) => "{ingredient.title} +{amount}"
    :spoiled(ingredient, first, portions) => "{ingredient.title} {span_of(first, portions)}"
    :none_to_spoil(ingredient) => "no {ingredient.title}"
    :missing(ingredient, first, portions, left) =>
      "{left} left, {ingredient.title} {span_of(first, portions)} missing"
    :none_missing(ingredient, left) => "{left} left, no {ingredient.title} missing"
    :too_high(ingredient, counted, left) =>
      "{left} left, but {ingredient.title} counted as {counted}"
    :switched(machine) => machine.title
    :overtaken(resource) => "{resource.title} (overtaken)"
  }
}

fn describe_reversal(reversal: Reversal) -> Text {
  Reversal { was, now } = reversal
  (:granted(before), :granted(after)) = (was.allocation, now.allocation)
    else return "{describe_allocation(was)} -> {describe_allocation(now)}"

  drink = now.ticket.request
  moved = Resource.all.filter(resource => before.of(resource) != after.of(resource))
  moved
    .map(resource => "{share(drink, before, resource)} -> {numbers(drink, after, resource)}")
    .join(", ")
}

fn shares(drink: Request, first: Tally) -> Text {
  used = Resource.all.filter(resource => drink.need(resource) > 0)
  used.map(resource => share(drink, first, resource)).join(", ")
}

fn share(drink: Request, first: Tally, resource: Resource) -> Text {
  "{resource.title} {numbers(drink, first, resource)}"
}

fn numbers(drink: Request, first: Tally, resource: Resource) -> Text {
  span_of(first.of(resource), drink.need(resource))
}

// The numbers of some portions or turns, as in "3" or "3-4".
fn span_of(first: Int, size: Int) -> Text {
  if size == 1 { "{first}" } else { "{first}-{first + size - 1}" }
}

// The first row has the headings. Every column is aligned to the right.
pub fn format_table(rows: [List<Text>]) -> Text {
  unicode.format_table(rows, List.filled(rows[0].size, unicode.Align.right))
}

fn format_duration(time: Duration) -> Text { format_microseconds(time.micros()) }

fn format_microseconds(time: Microseconds) -> Text { "{(F64(time) / 1e6).to_fixed(3)}s" }
