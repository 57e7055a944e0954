// Lemmas on a level edge's heights and its steepest slope.
part of drain

// Whether this is the square root, rounded up.
spec fn is_root(root: Int, square: Int) -> Bool {
  root >= 0 and square <= root * root and (root == 0 or (root - 1) * (root - 1) < square)
}

// Rounding up a root and then a quotient is the same as rounding up once, at the end.
proof fn ceilings_join(square: Int, root: Int, less: Int, divisor: Int, quotient: Int, limit: Int) {
  require is_root(root, square), divisor >= 1, quotient == (root - less).ceil_div(divisor)

  spec allowed = limit * divisor + less
  claim reaches_root(allowed, square) == (quotient <= limit)

  prove (root <= allowed) == (quotient <= limit)
  prove (root <= allowed) == reaches_root(allowed, square)
}
