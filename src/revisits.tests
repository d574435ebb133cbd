import ./helpers { Reply, Sample, answer, redirect, revisit }

fn resolved(take all: List<Capture>) -> List<Capture> {
  resolve(edit all)
  all
}

fn with_digest(capture: Capture, digest: Str = "AAA") -> Capture { Capture { ..capture, digest } }

test "an original may be in a later row of the same instant, but not a moment later" {
  again = with_digest(revisit("/x", "2005-01-01"))
  original = with_digest(redirect("/x", "2005-01-01", "/y"))
  expect resolved([again, original]) == [original, original]

  too_late = Capture { ..original, made: original.made + 1us }
  expect resolved([too_late, again]) == [too_late, again]
}

test "nothing is borrowed from another address or digest, or without a digest" {
  (path, digest, own_digest) = each(
    ("/w", "AAA", "AAA"),
    ("/x", "AAA", each("aaa", "sha1:AAA", "AAAA", "")),
    ("/x", "", each("", "AAA")),
  )
  all: List<Capture> = [
    with_digest(answer(path, "2001-01-01", 200), digest),
    with_digest(revisit("/x", "9999-12-31"), own_digest),
  ]
  expect resolved(all) == all
}

expect resolved([]).is_empty()

// Few addresses, years and digests, so that most revisits have several captures to choose among.
type Two = Int where 0 <= it <= 1
type Three = Int where 0 <= it <= 2
data Crawled { page: Two, year: Three, digest: Three, is_revisit: Bool, reply: Reply }

fn Crawled.capture(self) -> Capture {
  sample = Sample {
    page: @page,
    year: 2001 + @year,
    reply: if @is_revisit { :revisited } else { @reply },
  }

  with_digest(sample.capture(), ["A", "a", ""][@digest])
}

test "each revisit borrows what a search of every row finds" (rows: [Crawled; 30]) {
  all = rows.map(row => row.capture())
  expect resolved(all) == all.map(capture => {
    if capture.status is not none or capture.digest == "" { return capture }
    original = all
        .filter(other => other.status is not none and other.made <= capture.made)
        .filter(other => other.address == capture.address and other.digest == capture.digest)
        .sorted_by(
          other => (other.made, other.location is not :correction, other.target() != other.address)
        )
        .last()
      else return capture
    Capture { ..original, made: capture.made }
  })
}
