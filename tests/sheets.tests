import csv
import taxrules { Line, Prefix, Rule }
import time { Date }

const header = "id,priority,rate,origin,destination,customer,product,first_day,last_day\n"

test "each column fills its field, and an empty cell leaves it open" {
  rules =
    csv.decode<Rule>(header + "a,5,17.5,SP,BA,0,0101.21,2026-01-01,2026-12-31\nb,-1,0,,,,,,\n", ',')
  expect rules == [
    Rule {
      id: "a",
      priority: 5,
      rate: 17.5,
      origin: :sp,
      destination: :ba,
      customer: 0,
      product: Prefix.read("010121"),
      first_day: Date.of(2026, 1, 1),
      last_day: Date.of(2026, 12, 31),
    },
    Rule { id: "b", priority: -1, rate: 0 },
  ]
}

test "a bad cell is refused, and never read as open or as zero" {
  (row, column) = each(
    ("a,,18,,,,,,", "priority"),
    ("a,1,,,,,,,", "rate"),
    ("a,1,-1,,,,,,", "rate"),
    ("a,1,7.00001,,,,,,", "rate"),
    ("a,1,18,XX,,,,,", "origin"),
    ("a,1,18,,,65536,,,", "customer"),
    ("a,1,18,,,,101.21,,", "product"),
    ("a,1,18,,,,,2027-02-29,", "first_day"),
  )

  _ = csv.decode<Rule>(header + row, ',') catch csv.RecordError(problem) {
    expect problem.column == column and problem.line == 2
    return
  }

  expect false
}

test "a misspelled column is refused, since its field would be open in every rule" {
  sheet = header.replace("origin", "origem") + "a,1,18,SP,,,,,"
  expect csv.decode<Rule>(sheet, ',') fails csv.RecordError { column: "origin", .. }
}

test "a line has to give every field" {
  columns = "origin,destination,customer,product,date\n"
  expect csv.decode<Line>(columns + "SP,EX,1,84713012,2027-01-08", ',')[0].destination == :ex
  row = each("SP,,1,84713012,2027-01-08", "SP,EX,1,8471,2027-01-08", "SP,EX,1,84713012,")
  expect csv.decode<Line>(columns + row, ',') fails csv.RecordError { .. }
}

test "a prefix that was saved as a number is refused, since it would match other products" {
  // These were 84.70, 84 and 847130.
  cell = each("84.7", "84.0", "847130.0")
  expect csv.decode<Rule>(header + "a,1,0,,,,{cell},,", ',') fails csv.RecordError {
    column: "product",
    ..,
  }
}

test "milk's prefix is refused once it has lost its zero, and so is one that has gained a zero" {
  sheet = header + "general,10,18,,,,,,\nmilk,20,0,,,,{each("401", "8471.0")},,"
  expect csv.decode<Rule>(sheet, ',') fails csv.RecordError { line: 3, column: "product", .. }
}

test "a refused prefix says where it is, and what may have happened to it" {
  _ = csv.decode<Rule>(header + "milk,20,0,,,,401,,", ',') catch problem {
    expect "{problem}"
      == "product: must be an NCM level, such as 0401 or 8471.4, "
        + "and a spreadsheet may have changed the code, on line 2"
    return
  }

  expect false
}

test "a column that was meant to narrow a rule is refused" {
  sheet = header.replace("\n", ",ex\n") + "general,10,18,,,,,,,\nbread,20,0,,,,1905.90.90,,,01"
  expect csv.decode<Rule>(sheet, ',') fails csv.RecordError { column: "ex", .. }
}

type Place = Int where 0 <= it <= 9

test "any tenth column is refused, wherever it is" (name: Text, cell: Text, place: Place) {
  var names = header.trim().split(',').map(each => Text(each))
  var cells: List<Text> = ["a", "1", "18", "SP", "", "", "8471", "", ""]
  names.insert(place, name)
  cells.insert(place, cell)
  var writer = csv.Writer.for_programs(',')
  writer.write_row(names)
  writer.write_row(cells)
  sheet = writer.take_text()

  expect csv.decode<Rule>(sheet, ',') fails csv.RecordError { line: 1, .. }
}
