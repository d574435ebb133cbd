import ./captures { Capture }
import ./helpers { answer, date, redirect, revisit }

const day = "2005-01-01"

test "each kind of capture has its finding, and naming it only changes a page's" {
  moved = answer("/", day, 301)
  (capture, usual, named) = each<(Capture, Finding, Finding?)>(
    (answer("/", day, 200), :page(200), :error_page(200)),
    (answer("/", day, 304), :page(304), :error_page(304)),
    (answer("/", day, 400), :error(400), none),
    (redirect("/", day, "/x"), :redirect(301), none),
    (moved, :no_location(301), none),
    (Capture { ..moved, location: :broken }, :broken_location(301), none),
    (Capture { ..moved, location: :correction }, :correction(301), none),
    (revisit("/", day), :revisit_with_no_original, none),
    (answer("/", "2005-01-02", 200), :captured_later, none),
    (redirect("/x", day, "/"), :never_captured, none),
  )
  entry = survey.on_day([capture], date(day))[0]
  expect of(entry, Set()) == usual
  expect of(entry, Set.of([entry.address])) == (named else usual)
}
