// Why a request was refused. The client gets "ERR" and the case's name.
pub type Refusal =
  | unknown   // There's no such command.
  | bad       // An argument is missing, extra, malformed or out of range.
  | missing   // There's no such segment or street, or that road has been erased.
  | drawn     // There's already a road between two of those points.
  | off_end   // That's past the end of the segment.
  | junction  // There's already a junction there.
  | apart     // The segments have no end in common.
  | same      // They're one segment already.
  | joined    // Someone has since joined the segment to another.
  | in_use    // Another segment ends at their junction.
  | streets   // They're on different streets.
  | ranges    // One's numbers don't carry on from the other's.
  | no_range  // That side of the segment has no numbers.
  | occupied  // A house is there, or a lot with another number. For ERASE, any lot counts.
  | no_house  // Nothing there has that number, or it has been demolished already.
  | unfit     // A house's number would be outside its run or its range, or out of order.
  | taken     // Two houses would have the same address.
  | too_big   // A street or a segment would be over its limit.
