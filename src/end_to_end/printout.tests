// Lets a test give all that the command prints, without spelling out the zeros in its tables. The
// layout here is the tests' own, so that it checks the program's.
import server/scenarios { CommandResult }

pub data Printout {
  timeline: Text? = none,            // none with --quiet
  totals: List<Totals>,              // for each station in turn
  average_saving: Duration? = none,  // none if no drinks were poured
  stock: List<Stock>? = none,        // for a replay, the ingredients whose rows aren't all zeros
}

pub data Totals {
  confirmed: Int = 0,
  sold_out: Int = 0,
  reversals: Int = 0,
  saved: Duration = 0s,
  misled: Duration = 0s,
}

pub data Stock {
  of: Text,
  opening: Int = 0,
  restocked: Int = 0,
  used: Int = 0,
  spoiled: Int = 0,
  left: Int = 0,
}

pub fn success(printout: Printout) -> CommandResult { CommandResult { stdout: printout.text() } }

pub fn Printout.text(self) -> Text {
  var sections = List<Text>()
  if @timeline is some(lines) { sections.push("{lines}\n") }
  sections.push(totals_table(@totals) + average_line(@average_saving))
  if @stock is some(stock) { sections.push(stock_table(stock)) }
  sections.join("\n")
}

fn totals_table(totals: [Totals]) -> Text {
  var rows: List<Text> = ["station|confirmed|sold out|reversals|time saved|time misled"]
  for id, Totals { confirmed, sold_out, reversals, saved, misled } in totals {
    rows.push("{id + 1}|{confirmed}|{sold_out}|{reversals}|{seconds(saved)}|{seconds(misled)}")
  }

  lined_up(rows)
}

fn average_line(saving: Duration?) -> Text {
  time = saving else return "No drinks were poured.\n"
  "On average, a drink's final plan was on screen {seconds(time)} before it was confirmed.\n"
}

fn stock_table(stock: [Stock]) -> Text {
  ingredients = ["beans", "milk", "oat milk", "chocolate", "tea leaves", "fruit"]
  expect stock.all(row => ingredients.has(row.of))

  var rows: List<Text> = ["ingredient|opening|restocked|used|spoiled|left"]
  for name in ingredients {
    row = stock.first_where(given => given.of == name) else Stock { of: name }
    rows.push("{name}|{row.opening}|{row.restocked}|{row.used}|{row.spoiled}|{row.left}")
  }

  lined_up(rows)
}

// Each row has a | between its cells.
fn lined_up(rows: [Text]) -> Text {
  var cells = rows.map(row => row.split('|').map(cell => Text(cell)))
  for column in 0..cells[0].size {
    width = cells.map(row => row[column].size).max() else panic("a table has a heading")
    for edit row in cells { row[column] = row[column].pad_start(width) }
  }

  cells.map(row => row.join("  ") + "\n").join("")
}

fn seconds(time: Duration) -> Text { "{time.ms() / 1000}.{(time.ms() % 1000).zero_pad(3)}s" }
