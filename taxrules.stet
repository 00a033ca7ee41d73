// Finds the tax rule for an invoice line, among rules that may leave any of their fields open.

pub module

import ./product

pub type PrefixSize = product.PrefixSize

pub type Product = product.Product
pub type Prefix = product.Prefix
