// Finds the tax rule for an invoice line, among rules that may leave any of their fields open.

pub module

import ./product
import ./rule

pub type CustomerType = rule.CustomerType
pub type Line = rule.Line
pub type Prefix = product.Prefix
pub type PrefixSize = product.PrefixSize
pub type Product = product.Product
pub type Rate = rule.Rate
pub type Rule = rule.Rule
pub type State = rule.State
