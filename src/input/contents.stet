// What comes of reading a file of captures, whether it's CSV or CDX.
import ../captures { Capture }

// A reader adds to this row by row, so that the broken locations above a bad row can still be
// reported.
pub type Contents {
  pub readonly captures: List<Capture> = [],   // In the file's order.
  pub readonly broken_lines: List<Size> = [],  // Where the rows with broken locations start.
  pub readonly set_aside: Int = 0,             // How many rows were a crawler's bookkeeping.
}
  claim @broken_lines.size == @captures.count(capture => capture.location is :broken)

pub fn Contents.new() -> Contents { Contents {} }

pub spec fn Contents.row_count(self) -> Int { @captures.size + @set_aside }

pub fn Contents.add(edit self, take capture: Capture, line: Size) {
  if capture.location is :broken { @broken_lines.push(line) }
  @captures.push(capture)
}

pub fn Contents.set_row_aside(edit self) { @set_aside += 1 }

pub fn Contents.into_captures(take self) -> List<Capture> { @captures }

// The mistake that stops a file from being read. For a row of several lines, `line` is its first.
pub data BadLine { line: Int, message: Text }
