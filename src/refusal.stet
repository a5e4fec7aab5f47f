// Why a request was refused. The client gets "ERR" and the case's name.
pub type Refusal =
  | unknown  // There's no such command.
  | bad      // An argument is missing, extra, malformed or out of range.
  | missing  // There's no such segment.
  | drawn    // There's already a road between two of those points.
  | too_big  // A street or a segment would be over its limit.
