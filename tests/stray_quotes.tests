// A stray quote can join lines into one well-formed row, and so hide the rules that were on them.

import csv
import random
import taxrules { load_rules }
import ./helpers { columns, header, sheet_of, sheet_refusal, winner_for }

const comments: [Str; 3] = ["note", "source", "by"]

fn swallowed(column: Str, line: Int) -> Text {
  "{column}: has a line break and many separators, "
    + "so a stray quote may have swallowed a row, on line {line}"
}

// The rule `general`, and then rules for parts and for phones with these notes.
fn with_notes(parts_note: Str, phones_note: Str) -> Text {
  rows = "general,10,18,,,,,,,\nb,20,4,,,,8473,,,{parts_note}\nc,20,4,,,,8517,,,{phones_note}\n"
  sheet_of(rows, ["note"])
}

test "ditto marks that would swallow a row are refused" {
  sheet = with_notes(`"`, `"`)
  expect sheet_refusal(sheet, ["note"]) == swallowed("note", 3)
  expect load_rules(sheet.replace(",", ";"), ';', ["note"]) fails csv.RecordError {
    column: "note",
    line: 3,
    ..,
  }

  note_is_fourth = header.replace("rate,", "rate,note,")
    + "\ngeneral,10,18,,,,,,,\nb,20,4,\",,,,8473,,\nc,20,4,\",,,,8517,,\n"
  expect sheet_refusal(note_is_fourth, ["note"]) == swallowed("note", 3)
}

test "any cell is refused for a line break and a row's separators, before the row's other faults" {
  names = columns + [Text("note"), Text("")]
  (at, count, line_break) = (each(0..11), each(9, 10, 11), each("\n", "\r\n", "\r"))
  var cells = List.filled(11, Text("bad"))
  cells[at] = "\"{",".repeat(count)}{line_break}\""
  sheet = "{names.join(",")}\na,1,18,,,,,,,\"two\nlines\",\n{cells.join(",")}"
  column = if at == 10 { "column 11" } else { names[at] }
  expect (sheet_refusal(sheet, ["note", ""]) == swallowed(column, 4)) == (count >= 10)
}

test "a swallowed row is named even if it leaves the wrong number of cells, or is in the header" {
  expect sheet_refusal(sheet_of("\"b,20,4,,,,8473,,\nc,20,4,,,,8517,,\"")) == swallowed("id", 2)
  expect sheet_refusal(sheet_of("b,20,4,,,,8473,,,\"\nc,20,4,,,,8517,,,\""))
    == swallowed("column 10", 2)

  heading = "\nb,20,4,,,,8473,,,"
  expect sheet_refusal("{header},\"{heading}\"", [heading]) == swallowed("column 10", 1)
}

test "so are ditto marks that share a row's separators between two notes" {
  start = sheet_of("b,20,4,,,,8473,,,,\"", comments)
  expect sheet_refusal(start + ",\nc,20,4,,,,8517,,,\",\",\"", comments) == swallowed("source", 2)
  expect sheet_refusal(start + "two,\nlines\",\"{",".repeat(12)}\"", comments) == "it loaded"
}

test "ditto marks that are quoted load, and so do other long notes" {
  sheet = each(
    with_notes(`""""`, `""""`),
    with_notes("\"a,b,c,d,e\nf,g,h,i,j\"", ""),
    with_notes("\"{",".repeat(12)}\"", ""),
  )
  rules = load_rules(sheet, ',', ["note"])
  expect rules.size == 3
  expect winner_for(rules, "8517.13.00") == "4% by c, over general"
}

test "a swallowed row that's short of cells can't be told from the rest of a note" {
  rows = "general,10,18,,,,,,,\nb,20,4,,,,8473,,,\"\nc,20,4,,,,8517,,\""
  rules = load_rules(sheet_of(rows, ["note"]), ',', ["note"])
  expect rules.map(rule => rule.id) == ["general", "b"]
  expect winner_for(rules, "8517.13.00") == "18% by general"
}

test "nor can a whole row, if the row that swallows it is short" {
  sheet = header.replace("rate,", "rate,note,") + "\nb,20,4,\"\nc,20,4,\",,,,8517,,"
  expect winner_for(load_rules(sheet, ',', ["note"]), "8517.13.00") == "4% by b"
}

fn plain_cell(column: Str) -> Text {
  match column {
    "id" => "a"
    "priority" | "rate" => "4"
    else => ""
  }
}

test "a stray quote never makes a row vanish, if every row has all its cells" (seed: u64) {
  var rng = random.new(seed)
  for _ in 0..50 {
    var names = columns + comments[..rng.between(0, 3)].map(name => Text(name))
    if rng.chance(0.5) { rng.shuffle(edit names) }

    // Most quotes go where any text will do, since the others are refused anyway.
    var rows = List.filled(rng.between(2, 4), names.map(name => plain_cell(name)))
    for edit row in rows {
      for at, name in names {
        if rng.chance(if name == "id" or comments.has(name) { 0.4 } else { 0.01 }) {
          row[at] = ["\"", "\"", "\"x", "x\""][rng.below(4)]
        }
      }
    }

    separator: csv.Separator = if rng.chance(0.5) { ',' } else { ';' }
    lines = ([names] + rows).map(row => row.join("{Char(separator)}"))
    sheet = lines.join(["\n", "\r\n", "\n\n"][rng.below(3)])
    rules = load_rules(sheet, separator, comments) catch _ { continue }
    expect rules.size == rows.size
  }
}
