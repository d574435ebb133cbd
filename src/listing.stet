// Lists every address with its fate, as CSV.
import csv
import time
import ./fates { Place }

pub const header = "url,fate,ends_at,captured,status,location,years_apart"

// Every address begins with its scheme, so a spreadsheet can't take a cell for a formula.
pub fn text(places: [Place]) -> Text {
  var out = csv.Writer.for_programs(',', line_ending: :lf)
  out.write_row(header.split(',').map(name => copy name))
  for place in places {
    out.write_row(
      [place.entry.address, place.fate.label, places[place.end].entry.address]
        + capture_cells(place)
    )
  }

  out.take_text()
}

fn capture_cells(place: Place) -> List<Text> {
  :captured(capture) = place.entry.evidence else return ["", "", "", ""]
  status = if capture.status is some(code) { "{code}" } else { "" }
  gap = if place.years_apart is some(years) { "{years}" } else { "" }
  ["{time.date(capture.made)}", status, capture.target() else "", gap]
}
