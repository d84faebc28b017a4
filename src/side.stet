// The two ends of the ledge, either of which may have a stop.

// `sign` is that of a move along the ledge toward that end.
pub table Side | sign: F64 {
  left         | -1.0
  right        | 1.0
}
