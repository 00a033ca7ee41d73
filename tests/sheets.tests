import csv
import taxrules { Line, Prefix, Rule, load_rules }
import time { Date }
import ./helpers { columns, header, laptop, rules_in, sheet_of, sheet_refusal, winner_for }

test "each column fills its field, and an empty cell leaves it open" {
  rules =
    load_rules(sheet_of("a,5,17.5,SP,BA,0,0101.21,2026-01-01,2026-12-31\nb,-1,0,,,,,,\n"), ',')
  expect rules == [
    Rule {
      id: "a",
      priority: 5,
      rate: 17.5,
      origin: :given(:sp),
      destination: :given(:ba),
      customer: :given(0),
      product: :given(try Prefix.read("010121")),
      first_day: :given(try Date.of(2026, 1, 1)),
      last_day: :given(try Date.of(2026, 12, 31)),
    },
    Rule { id: "b", priority: -1, rate: 0 },
  ]
}

test "a field that's left out, one that's said to be open and an empty cell are the same" {
  rule = Rule { id: "general", priority: 10, rate: 18 }
  expect rule == Rule {
    id: "general",
    priority: 10,
    rate: 18,
    origin: :open,
    destination: :open,
    customer: :open,
    product: :open,
    first_day: :open,
    last_day: :open,
  }

  expect load_rules(sheet_of("general,10,18,,,,,,"), ',') == [rule]
}

test "a cell with anything in it never leaves its field open" (drawn: Text) {
  cell: Text = each(drawn, " ", "NULL", "open")
  var cells = List.filled(6, Text(""))
  cells[each(0..6)] = cell
  var writer = csv.Writer.for_programs(',')
  writer.write_row(cells)

  rules = load_rules(sheet_of("a,1,18," + writer.take_text()), ',') catch csv.RecordError(_) { [] }
  expect (rules == [Rule { id: "a", priority: 1, rate: 18 }]) == cell.is_empty()
}

test "a bad cell is refused, and never read as open or as zero" {
  (row, column) = each(
    ("a,,18,,,,,,", "priority"),
    ("a,1,,,,,,,", "rate"),
    ("a,1,-1,,,,,,", "rate"),
    ("a,1,7.00001,,,,,,", "rate"),
    ("a,1,18,XX,,,,,", "origin"),
    ("a,1,18,,,65536,,,", "customer"),
    ("a,1,18,,,,101.21,,", "product"),
    ("a,1,18,,,,,2027-02-29,", "first_day"),
  )

  _ = load_rules(sheet_of(row), ',') catch csv.RecordError(problem) {
    expect problem.column == column and problem.line == 2
    return
  }

  expect false
}

test "a cell may be spelled as other programs write it" {
  expect rules_in(["x,1e+05,4,,,1.0,,2027-01-08T00:00:00,2027-01-08-03:00"])
    == rules_in(["x,100000,4,,,1,,2027-01-08,2027-01-08"])
  expect sheet_refusal(sheet_of("x,5.000,4,,,1.0,,2027-01-08T00:00:00,2027-01-08-03:00"))
    == "priority: must be a whole number, on line 2"
  expect sheet_refusal(sheet_of("x,1e+05,4,,,1.0,,2027-01-08T00:00:00Z,2027-01-08-03:00"))
    == "first_day: must be a date, such as 2026-01-02, on line 2"
}

test "the odd spellings that README.md accepts mean what the plain ones do" {
  priority = each(" 5\t", "+5", "005", "5.0")
  (rate, plain) = each(("+4", "4"), (".5", "0.5"), ("4.", "4"), ("4.000000", "4"), ("1e-2", "0.01"))
  day = "2027-01-08{each("T00:00:00", " 00:00:00.000", "Z", "-03:00")}"
  expect rules_in(["a,{priority},{rate},,,,,{day},"]) == rules_in(["a,5,{plain},,,,,2027-01-08,"])
}

test "those that it refuses are refused" {
  row = each(
    "a,{each("5.000", "1e5", "1E+05", "1.23456e+06", "1e+15")},4,,,,,,",
    "a,5,{each("18%", "7.00001", "1.5E+2")},,,,,,",
    "a,5,4,,,,,{each("2027-01-08T00:00:00Z", "2027-01-08T10:00:00", "08/01/2027")},",
  )
  expect rules_in([row]) fails csv.RecordError { line: 2, .. }
}

test "a row of empty cells is skipped, but not one that has only a note" {
  expect load_rules(sheet_of(",,,,,,,,,\ngeneral,10,18,,,,,,,", ["note"]), ',', ["note"])
    == rules_in(["general,10,18,,,,,,"])
  expect sheet_refusal(sheet_of(",,,,,,,,,see decree\ngeneral,10,18,,,,,,,", ["note"]), ["note"])
    == "priority: is empty, but must be a whole number, on line 2"
}

test "a row is refused for its leftmost bad cell" {
  expect load_rules(sheet_of("a,1,-1,XX,,,,,"), ',') fails csv.RecordError { column: "rate", .. }

  reversed = columns.reversed().join(",") + "\n,,,,,XX,-1,1,a"
  expect load_rules(reversed, ',') fails csv.RecordError { column: "origin", .. }
}

test "a misspelled column is refused, since its field would be open in every rule" {
  sheet = sheet_of("a,1,18,SP,,,,,").replace("origin", "origem")
  expect load_rules(sheet, ',') fails csv.RecordError { column: "origem", .. }
}

test "so is a missing column, even if it's listed as a comment" {
  sheet = sheet_of("a,1,18,SP,,,,,").replace("origin", "origem")
  expect load_rules(sheet, ',', ["origem", "origin"]) fails csv.RecordError { column: "origin", .. }
  expect load_rules("", ',') fails csv.RecordError { column: "id", .. }
}

test "a line has to give every field" {
  line_header = "origin,destination,customer,product,date\n"
  expect csv.decode<Line>(line_header + "SP,EX,1,84713012,2027-01-08", ',')[0].destination == :ex
  row = each("SP,,1,84713012,2027-01-08", "SP,EX,1,8471,2027-01-08", "SP,EX,1,84713012,")
  expect csv.decode<Line>(line_header + row, ',') fails csv.RecordError { .. }
}

test "a prefix that was saved as a number is refused, since it would match other products" {
  // These were 84.70, 84 and 847130.
  cell = each("84.7", "84.0", "847130.0")
  expect load_rules(sheet_of("a,1,0,,,,{cell},,"), ',') fails csv.RecordError {
    column: "product",
    ..,
  }
}

test "milk's prefix is refused once it has lost its zero, and so is one that has gained a zero" {
  sheet = sheet_of("general,10,18,,,,,,\nmilk,20,0,,,,{each("401", "8471.0")},,")
  expect load_rules(sheet, ',') fails csv.RecordError { line: 3, column: "product", .. }
}

test "a refused prefix says where it is, and what may have happened to it" {
  expect sheet_refusal(sheet_of("milk,20,0,,,,401,,"))
    == "product: must be an NCM level, such as 0401 or 8471.4, "
      + "and a spreadsheet may have changed the code, on line 2"
}

test "with its zero, milk's prefix matches milk and not tyres" {
  rules = load_rules(sheet_of("general,10,18,,,,,,\nmilk,20,0,,,,{each("0401", "04.01")},,"), ',')
  expect winner_for(rules, "0401.10.10") == "0% by milk, over general"
  expect winner_for(rules, "4011.10.00") == "18% by general"
}

test "a column that was meant to narrow a rule is refused" {
  sheet = sheet_of("general,10,18,,,,,,,\nbread,20,0,,,,1905.90.90,,,01", ["ex"])
  expect load_rules(sheet, ',') fails csv.RecordError { column: "ex", .. }
}

// This is for a sheet of ten columns.
fn could_hide_a_row(cell: Str) -> Bool {
  (cell.has('\n') or cell.has('\r')) and cell.count(",") >= 9
}

type Place = Int where 0 <= it <= 9

test "any tenth column is refused, unless it's a comment" (drawn: Text, note: Text, place: Place) {
  name: Text = each(drawn, "product")
  cell: Text = each(note, "{note}\n,,,,,,,,,")
  var names = copy columns
  var cells: List<Text> = ["a", "1", "18", "SP", "", "", "8471", "", ""]
  names.insert(place, name)
  cells.insert(place, cell)
  var writer = csv.Writer.for_programs(',')
  writer.write_row(names)
  writer.write_row(cells)
  sheet = writer.take_text()

  expect load_rules(sheet, ',') fails csv.RecordError { line: 1, .. }
  if names.count(each => each == name) > 1 or could_hide_a_row(name) {
    expect load_rules(sheet, ',', [name]) fails csv.RecordError { line: 1, .. }
  } else if could_hide_a_row(cell) {
    expect sheet_refusal(sheet, [name]).contains("a stray quote")
  } else {
    expect load_rules(sheet, ',', [name]) == load_rules(sheet_of("a,1,18,SP,,,8471,,"), ',')
  }
}

fn extra(column: Str, line: Int = 1) -> Text {
  "{column}: is beyond a rule's nine columns, and isn't a comment, on line {line}"
}

const bread_header = sheet_of("", ["note", "ex"])

const bread_sheet =
  bread_header + "general,10,18,,,,,,,,\nbread,20,0,,,,1905.90.90,,,common bread,01"

test "a refusal names the leftmost column that isn't a comment, even with no rows" {
  sheet = each(bread_sheet, bread_header)
  expect sheet_refusal(sheet) == extra("note")
  expect sheet_refusal(sheet, ["note"]) == extra("ex")
  expect sheet_refusal(sheet, ["Note", "note ", "not", "", "ex"]) == extra("note")
}

test "a comment is ignored and may be absent, but one of the nine is always read" {
  rules = load_rules(bread_sheet, ',', comments: ["note", "ex", "source", "product"])
  expect winner_for(rules, "1905.90.90") == "0% by bread, over general"
  expect winner_for(rules, "4011.10.00") == "18% by general"
}

test "an unnamed column is refused by its number, and a repeated one by its name" {
  (added, column) = each(
    (",", "column 10"),
    (",note, ,ex", "column 11"),
    (",ex,ex", "ex"),
    (",product,ex", "product"),
    (",note,note,ex", "ex"),
  )
  expect sheet_refusal(header + added, ["note", "product"]) == extra(column)
}

test "two comments can't have the same name, unless it's empty" {
  expect sheet_refusal(header + ",note,note", ["note"])
    == "two columns have the same name, on line 1"
  expect sheet_refusal(header + ",,", [""]) == "it loaded"
}

test "an extra column is reported first, then a repeated comment, and then a missing column" {
  sheet = "\n" + sheet_of("a", ["note", "note", "ex"]).replace("origin,", "")
  expect sheet_refusal(sheet, ["note"]) == extra("ex", 2)
  expect sheet_refusal(sheet, ["note", "ex"]) == "two columns have the same name, on line 2"
  expect load_rules(sheet.replace("note,note", "note"), ',', ["note", "ex"]) fails csv.RecordError {
    column: "origin",
    line: 2,
    ..,
  }
}

test "a sheet with no header is refused as the csv library refuses it" {
  sheet = each("", "\n", "\u{feff}\r\n\n")
  line = csv.named_reader(sheet, ',').line
  expect sheet_refusal(sheet) == "id: there's no column with this name, on line {line}"
}

test "a cell with no column is refused" {
  sheet = sheet_of("a,1,18,,,,,,,{each("", "01")}")
  expect load_rules(sheet, ',', [""]) fails csv.ParseError { line: 2, kind: :wrong_cell_count }
}

test "the header is checked after a byte-order mark and blank lines" {
  expect sheet_refusal("\u{feff}\r\n\n" + bread_sheet) == extra("note", 3)
  expect sheet_refusal("\u{feff}\r\n\n" + sheet_of("")) == "it loaded"
}

test "the caller chooses the separator and the decimal mark" {
  start = sheet_of("general,10,18,,,,,,\n").replace(",", ";")
  rules = load_rules(start + "sp;20;7,5;SP;;;8471;;", ';', decimal_mark: :comma)
  expect winner_for(rules, "8471.30.12") == "7.5% by sp, over general"

  unclear = start + "sp;20;1.500;SP;;;8471;;"
  expect load_rules(unclear, ';') fails csv.RecordError { column: "rate", .. }
  expect load_rules(unclear, ';', decimal_mark: :point)[1].rate == 1.5
}

test "a sheet of lines may have other columns" {
  sheet = "invoice,origin,destination,customer,product,date\n1042,SP,BA,1,8471.30.12,2027-01-08"
  expect csv.decode<Line>(sheet, ',') == [laptop]
}

test "the slips that README.md warns of load as they're written" {
  start = sheet_of("general,10,18,,,,,,\n")
  (row, decision) = each(
    ("pc,20,4,,,,8471.00,,", "18% by general"),
    ("#pc,20,4,,,,8471,,", "4% by #pc, over general"),
    ("//pc,20,4,,,,8471,,", "4% by //pc, over general"),
    ("pc,20,0.18,,,,8471,,", "0.18% by pc, over general"),
  )
  expect winner_for(load_rules(start + row, ','), "8471.30.12") == decision
}
