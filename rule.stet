// What a rule and an invoice line are made of.

import csv { Csv }
import time { Date }
import ./product { Prefix, Product }

// The 26 states, the Federal District, and `ex` for abroad, as on an NF-e.
pub type State =
  | ac
  | al
  | am
  | ap
  | ba
  | ce
  | df
  | es
  | go
  | ma
  | mg
  | ms
  | mt
  | pa
  | pb
  | pe
  | pi
  | pr
  | rj
  | rn
  | ro
  | rr
  | rs
  | sc
  | se
  | sp
  | to
  | ex

State is Csv { casing = :upper }

// A number of the caller's choosing for each kind of customer, such as 1 for a reseller.
pub type CustomerType = u16

// A percentage. It has no upper limit, since some taxes are over 100%.
pub type Rate = Decimal(4) where it >= 0

// A field that's none is open, and matches every line.
pub data Rule {
  id: Text,
  // The larger number wins. A rule gains nothing by being more specific.
  priority: Int,
  rate: Rate,
  origin: State? = none,
  destination: State? = none,
  customer: CustomerType? = none,
  product: Prefix? = none,
  // The rule is in force on both of these days.
  first_day: Date? = none,
  last_day: Date? = none,
}

pub data Line {
  origin: State,
  destination: State,
  customer: CustomerType,
  product: Product,
  date: Date,
}

pub Line is Csv
