// What comes of reading a file of captures, whether it's CSV or CDX.
import ../captures { Capture }

pub data Contents { captures: List<Capture> = [], set_aside: Int = 0 }

// The mistake that stops a file from being read. For a row of several lines, `line` is its first.
pub data BadLine { line: Int, message: Text }
