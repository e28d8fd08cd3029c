// Reads times and stations, which are written alike on the command line and in a replay's file.
import time
import ./menu { StationId }
import ./network { Span }

pub fn parse_span(text: Str) -> Span? { Span.of(try time.parse_duration(text)) }

pub type BadStation = not_a_number | out_of_range

// People number the stations from 1.
pub fn parse_station(digits: Str, stations: Size) -> StationId {
  number = digits.to_int() else fail BadStation.not_a_number
  if not (1 <= number <= stations) { fail BadStation.out_of_range }
  number - 1
}
