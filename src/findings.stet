// Says what an address's capture shows. Its fate, its label and its fan all go by this.
import ./captures { Status, is_redirect }
import ./survey { Entry }

pub type Finding =
  | page(Status)
  | error(Status)
  | error_page(Status)  // Its status is a page's, but the user has named it as an error page.
  | redirect(Status)    // This is the only kind that's followed.
  | no_location(Status)
  | broken_location(Status)
  | correction(Status)
  | revisit_with_no_original
  | captured_later
  | never_captured

pub fn of(entry: Entry, error_pages: Set<Text>) -> Finding {
  :captured(capture) = entry.evidence else {
    return if entry.evidence is :captured_later { :captured_later } else { :never_captured }
  }

  status = capture.status else return :revisit_with_no_original
  match capture.location {
    :target(_) => :redirect(status)
    :broken => :broken_location(status)
    :correction => :correction(status)
    :absent if is_redirect(status) => :no_location(status)
    :absent if status >= 400 => :error(status)
    :absent if error_pages.has(entry.address) => :error_page(status)
    :absent => :page(status)
  }
}
