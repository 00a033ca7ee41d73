// A stray quote can join lines into one well-formed row, and so hide the rules that were on them.

import csv
import random
import taxrules { load_rules }
import ./helpers { columns }

const comments: [Str; 3] = ["note", "source", "by"]

fn plain_cell(column: Str) -> Text {
  match column {
    "id" => "a"
    "priority" | "rate" => "4"
    else => ""
  }
}

test "a stray quote never makes a row vanish" (seed: u64) {
  var rng = random.new(seed)
  for _ in 0..50 {
    var names = columns + comments[..rng.between(0, 3)].map(name => Text(name))
    if rng.chance(0.5) { rng.shuffle(edit names) }

    // Most quotes go where any text will do, since the others are refused anyway.
    var rows = List.filled(rng.between(2, 4), names.map(name => plain_cell(name)))
    for edit row in rows {
      for at, name in names {
        if rng.chance(if name == "id" or comments.has(name) { 0.4 } else { 0.01 }) {
          row[at] = ["\"", "\"", "\"x", "x\""][rng.below(4)]
        }
      }
    }

    separator: csv.Separator = if rng.chance(0.5) { ',' } else { ';' }
    lines = ([names] + rows).map(row => row.join("{Char(separator)}"))
    sheet = lines.join(["\n", "\r\n", "\n\n"][rng.below(3)])
    rules = load_rules(sheet, separator, comments) catch _ { continue }
    expect rules.size == rows.size
  }
}
