// The pairs of listings that staff have confirmed as the same product.

pub data Confirmation { first: Size, second: Size }
