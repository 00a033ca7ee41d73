// What a rule and an invoice line are made of.

import csv { Csv }
import time { Date }
import ./product { Prefix, Product }

// The 26 states, the Federal District, and `ex` for abroad, as on an NF-e.
pub type State =
  | ac
  | al
  | am
  | ap
  | ba
  | ce
  | df
  | es
  | go
  | ma
  | mg
  | ms
  | mt
  | pa
  | pb
  | pe
  | pi
  | pr
  | rj
  | rn
  | ro
  | rr
  | rs
  | sc
  | se
  | sp
  | to
  | ex

State is Csv { casing = :upper }

// A number of the caller's choosing for each kind of customer, such as 1 for a reseller.
pub type CustomerType = u16

// A percentage. It has no upper limit, since some taxes are over 100%.
pub type Rate = Decimal(4) where it >= 0

// What one field of a rule asks of a line. An open field matches every line.
//
// This isn't an optional, since the none from a read that failed would then open the field.
pub type Condition<T> = open | given(T)

// Returns none if the field is open.
pub fn Condition.value<T: Copy>(self) -> T? {
  match self {
    :open => none
    :given(value) => value
  }
}

pub data Rule {
  id: Text,
  // The larger number wins. A rule gains nothing by being more specific.
  priority: Int,
  rate: Rate,
  origin: Condition<State> = :open,
  destination: Condition<State> = :open,
  customer: Condition<CustomerType> = :open,
  product: Condition<Prefix> = :open,
  // The rule is in force on both of these days.
  first_day: Condition<Date> = :open,
  last_day: Condition<Date> = :open,
}

// A rule's fields, which are also the columns of a sheet.
pub type Field =
  | id
  | priority
  | rate
  | origin
  | destination
  | customer
  | product
  | first_day
  | last_day

internal fn Rule.first_difference(self, other: Rule) -> Field? {
  claim (result is none) == (self == other)

  if @id != other.id { return :id }
  if @priority != other.priority { return :priority }
  if @rate != other.rate { return :rate }
  if @origin != other.origin { return :origin }
  if @destination != other.destination { return :destination }
  if @customer != other.customer { return :customer }
  if @product != other.product { return :product }
  if @first_day != other.first_day { return :first_day }
  if @last_day != other.last_day { return :last_day }
  none
}

// A format skips any field that it doesn't know, so a misspelled one would leave a rule open. Every
// format has to go through this stand-in, and none can, since its field is private and it has no
// line for one. So a program that decodes rules doesn't compile.
//
// Only an error inside this package names this type. A program that has added the package gets an
// unmet-trait error for a part called `As`, whose type is shown as `tax/taxrules.…`.
pub type OnlyReadByLoadRules { rule: Rule }

pub Rule is StandIn {
  fn stand_in(self) -> OnlyReadByLoadRules { OnlyReadByLoadRules { rule: self } }
  fn from_stand_in(take wrapped: OnlyReadByLoadRules) -> Rule? { wrapped.rule }
}

pub data Line {
  origin: State,
  destination: State,
  customer: CustomerType,
  product: Product,
  date: Date,
}

pub Line is Csv
