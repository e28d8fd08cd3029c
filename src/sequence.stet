// How a sequence of tickets grows, when each ticket takes a place only the first time that it
// comes. Nothing here runs.
import ./menu { Ticket }

// `order`, followed by each of the tickets that it doesn't have yet.
pub spec fn followed_by(order: [Ticket], tickets: [Ticket]) -> [Ticket] {
  last = tickets.last() else return order
  earlier = followed_by(order, tickets[..tickets.size - 1])
  if earlier.has(last) { earlier } else { earlier + [last] }
}

pub proof fn followed_in_two_parts(tickets: [Ticket], at: Int) {
  require 0 <= at <= tickets.size

  claim followed_by(followed_by([], tickets[..at]), tickets[at..]) == followed_by([], tickets)
}

pub proof fn one_more_follows(order: [Ticket], tickets: [Ticket], at: Int) {
  require 0 <= at < tickets.size

  spec earlier = followed_by(order, tickets[..at])
  claim followed_by(order, tickets[..at + 1])
    == if earlier.has(tickets[at]) { earlier } else { earlier + [tickets[at]] }
}

pub proof fn new_tickets_follow(order: [Ticket], tickets: [Ticket]) {
  require tickets.all_distinct(ticket => ticket), every ticket in tickets { not order.has(ticket) }
  decreases tickets.size

  claim followed_by(order, tickets) == order + tickets

  if tickets.size > 0 { new_tickets_follow(order, tickets[..tickets.size - 1]) }
}

pub proof fn order_only_grows(tickets: [Ticket], at: Int) {
  require 0 <= at <= tickets.size
  decreases tickets.size

  claim followed_by([], tickets[..at]).is_prefix_of(followed_by([], tickets))

  if at < tickets.size { order_only_grows(tickets[..tickets.size - 1], at) }
}
