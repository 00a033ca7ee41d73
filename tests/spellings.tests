// Compares `load_rules` with the csv library's own decoder, which reads a caller's sheets of lines.
// They have to give the same rules, or the same refusal.

import csv { Csv, DecimalMark, RecordOptions, Separator }
import random { Rng }
import taxrules { CustomerType, Prefix, Rate, Rule, State, load_rules }
import time { Date }

data Row is Csv {
  id: Text,
  priority: Int,
  rate: Rate,
  origin: State?,
  destination: State?,
  customer: CustomerType?,
  product: Prefix?,
  first_day: Date?,
  last_day: Date?,
}

const columns: List<Text> = csv.column_names<Row>()

const comments: [Str; 5] = [
  "",
  "note",
  "Origin",
  "it's",
  "a comment whose heading goes on for too long to show",
]

const good_cells: List<Text> = [
  "a", "10", "18", "SP", "EX", "3", "8471", "2027-01-01", "2027-12-31",
]

const awkward_cells: List<Text> = [
  "",
  " ",
  " 5\t",
  "+5",
  "-1",
  "5.0",
  "5,0",
  ".5",
  "1.500",
  "-1.500",
  "0.500",
  "a.500",
  "1.500+",
  "1500.500",
  "1,500",
  "1e2",
  "1.5E+2",
  "1e-2",
  "7.00001",
  "65536",
  "MG",
  " MG",
  "2027-01-08 00:00:00",
  "08/01/2027",
  "2027-01-08T00:00:00.000",
  "2027-01-08T00:00:00Z",
  "2027-01-08-03:00",
  "2027-01-08+24:00",
  "5.000",
  "1e+05",
  "1.23456e+06",
  "1e+15",
]

// The parts of numbers, dates and states, as various programs write them.
const fragments: List<Text> = [
  "", "0", "1", "84", "000", "500", "65536", "9223372036854775808", ".", ".", ",", ",", "-", "+",
  "e", "e+", "E-", " ", "\t", "\n", "%", "é", "SP", "sp", "2027-01-08", "2027-02-29", " 00:00:00",
  "Z",
]

fn row_of(rule: Rule) -> Row {
  Row {
    id: rule.id,
    priority: rule.priority,
    rate: rule.rate,
    origin: rule.origin.value(),
    destination: rule.destination.value(),
    customer: rule.customer.value(),
    product: rule.product.value(),
    first_day: rule.first_day.value(),
    last_day: rule.last_day.value(),
  }
}

type Outcome = loaded(List<Row>) | refused(Text)

fn outcome(load: fn() -> List<Row> fails csv.ParseError | csv.RecordError) -> Outcome {
  :loaded(load() catch problem { return :refused("{problem}") })
}

fn compare(rows: [List<Text>]) {
  separator: Separator = each(',', ';', '\t')
  decimal_mark: DecimalMark? = each(none, DecimalMark.point, DecimalMark.comma)
  var writer = csv.Writer.for_programs(separator)
  for row in rows { writer.write_row(row) }
  sheet = writer.take_text()

  options = RecordOptions { decimal_mark }
  expected = outcome(() => csv.decode<Row>(sheet, separator, options))
  found = outcome(() => load_rules(sheet, separator, comments, decimal_mark).map(row_of))
  expect found == expected
}

fn draw_cell(edit rng: Rng) -> Text {
  count = rng.between(1, 4)
  List.filled_by(count, _ => copy fragments[rng.below(fragments.size)]).join("")
}

test "a cell is read as the csv library would read it" {
  var cells = copy good_cells
  cells[each(0..9)] = each(awkward_cells)
  compare([columns, cells])
}

test "so is a random cell" (seed: u64) {
  var rng = random.new(seed), cells = copy good_cells
  cells[each(0..9)] = draw_cell(edit rng)
  compare([columns, cells])
}

test "so is a sheet with shuffled or missing columns, blank rows and several faults" (seed: u64) {
  var rng = random.new(seed)
  var names = columns.filter(_ => rng.chance(0.96))
  for comment in comments {
    if rng.chance(0.5) { names.push(comment) }
  }

  rng.shuffle(edit names)
  var rows: List<List<Text>> = [names]
  for _ in 0..rng.below(4) {
    var cells = names.map(name => {
      if columns.find(name) is some(at) and rng.chance(0.9) {
        copy good_cells[at]
      } else {
        draw_cell(edit rng)
      }
    })

    if rng.chance(0.2) { cells = names.map(_ => Text("")) }
    if rng.chance(0.05) { _ = cells.pop() }
    rows.push(cells)
  }

  compare(rows)
}
