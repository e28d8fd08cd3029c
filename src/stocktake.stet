// Accounts for every portion, by the confirmations of the station that has confirmed most.
import ./bar { Bar, Plan }
import ./menu { Resource, StationId, Tally }
import ./report { format_table }

pub type Stocktake {
  bar: Bar,
  confirmed: List<Size>,  // how many tickets each station has confirmed
  most_confirmed: Size,
}

pub fn Stocktake.new(stations: Size, stock: Tally) -> Stocktake {
  Stocktake { bar: Bar(stock), confirmed: List.filled(stations, Size(0)), most_confirmed: 0 }
}

// All stations confirm the same plans in the same order, so each is counted from the first station
// that gets to it.
pub fn Stocktake.record(edit self, id: StationId, confirmed: [Plan]) {
  for plan in confirmed {
    @confirmed[id] += 1
    if @confirmed[id] <= @most_confirmed { continue }
    @most_confirmed += 1
    if not @bar.keep(plan) {
      panic("confirmed plans are those from serving one at a time")
    }
  }
}

pub fn Stocktake.as_table(self) -> Text {
  var rows: List<List<Text>> = [["ingredient", "opening", "restocked", "used", "spoiled", "left"]]
  for ingredient in Resource.all.filter(resource => resource.is_ingredient) {
    rows.push([
      ingredient.title,
      "{@bar.stock.of(ingredient)}",
      "{@bar.restocked.of(ingredient)}",
      "{@bar.used.of(ingredient)}",
      "{@bar.spoiled.of(ingredient)}",
      "{@bar.left(ingredient)}",
    ])
  }

  format_table(rows)
}
