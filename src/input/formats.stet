// Tells a CDX file from a CSV file by its content, and reads either.
import csv
import ./cdx_file
import ./contents { BadLine, Contents }
import ./csv_file

// Adds the file's rows to `contents`. Whatever is wrong with it, this fails with a BadLine.
pub fn parse(bytes: [u8], edit contents: Contents) {
  text = bytes.utf8() else fail not_utf8(bytes)
  if cdx_file.has_header(text) {
    cdx_file.parse(text, edit contents)
  } else {
    csv_file.parse(text, edit contents) catch csv.ParseError(error) {
      fail BadLine { line: error.line, message: "{error.kind.message()}" }
    }
  }
}

fn not_utf8(bytes: [u8]) -> BadLine {
  at = bytes.find_invalid_utf8() else panic("the bytes aren't UTF-8")
  line = 1 + bytes[..at].count(byte => byte == '\n')
  BadLine { line, message: "the captures aren't UTF-8 text" }
}

// Whether the file starts as either kind does, whatever its rows are like and even if it isn't
// UTF-8.
pub fn has_header(bytes: [u8]) -> Bool {
  text = bytes.utf8_lossy()
  cdx_file.has_header(text) or csv_file.has_header(text)
}
