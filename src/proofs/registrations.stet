// Why the registrations that are found by their patterns are those that a search would find.

part of registrations

// Taking the chosen items by their positions, in rising order, is the same as a filter.
proof fn in_order(positions: [Size], callbacks: [Callback], is_chosen: fn(Callback) -> Bool) {
  require every at in positions { at < callbacks.size and is_chosen(callbacks[at]) }
  require every at, callback in callbacks { positions.has(at) or not is_chosen(callback) }
  require every j in 0..positions.size {
    every i in 0..j { positions[i] < positions[j] }
  }

  decreases callbacks.size

  claim positions.map(at => callbacks[at]) == callbacks.filter(is_chosen)

  if callbacks.size > 0 {
    last = callbacks.size - 1
    earlier = if is_chosen(callbacks[last]) { positions[..positions.size - 1] } else { positions }
    in_order(earlier, callbacks[..last], is_chosen)
  }
}
