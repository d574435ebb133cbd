// The rules for which files `-o` may write to. main.stet looks at the file, and asks these.
import io
import ./listing

pub type Destination =
  | new_file
  | not_a_file       // Such as a device or a pipe.
  | standard_stream  // One that the shell has sent to a file, which the output is added to.
  | existing_file    // The output takes its place.

const standard_streams: [Str; 4] = ["/dev/stdout", "/dev/stderr", "/dev/fd/1", "/dev/fd/2"]

// `name` is as the user gave it, and `stat` is none if nothing is there.
pub fn destination(name: Str, stat: io.Stat?) -> Destination {
  found = stat else return :new_file
  if found.kind is not :file { return :not_a_file }
  if standard_streams.has(name) { :standard_stream } else { :existing_file }
}

// How many of a file's bytes `is_empty_or_output` needs.
pub const start_size = listing.header.size + "\r\n".size

// Whether a file that starts like this is empty, or begins as a picture or a list does.
pub fn is_empty_or_output(start: [u8]) -> Bool {
  text = start.utf8_lossy()
  start.is_empty() or text.starts_with("<svg") or text.lines().first() == listing.header
}
