// What it means for positions or ranks to be in order. This is only for claims.

// Whether each item is greater than all those before it, so that none is repeated.
pub spec fn is_rising<T: Ordered>(items: [T]) -> Bool {
  every j in 0..items.size {
    every i in 0..j { items[i] < items[j] }
  }
}
