// Says what a capture is, and which of two is used.

pub type Status = Int where 200 <= it <= 599

// 304 Not Modified says that the page is still there.
pub fn is_redirect(status: Status) -> Bool { 300 <= status < 400 and status != 304 }

// Where a capture leads.
pub type Location =
  | absent
  | target(Text)
  | correction  // It leads to its own address under another spelling, so it isn't followed.
  | broken      // The server sent something that isn't an address.

// What an address answered at one moment. Only a revisit can be without a status.
pub data Capture {
  address: Text,
  made: Moment,
  status: Status?,
  location: Location = :absent,
  digest: Text = "",  // It's empty if the row has none.
} where location is :absent or (status is some(code) and is_redirect(code))

// At one instant, each of these kinds of capture gives way to those below it.
type Precedence =
  | revisit_with_no_original  // It shows nothing at all.
  | correction                // It doesn't show what was there.
  | redirect_to_itself        // It may only have set a cookie.
  | any_other

fn Capture.precedence(self) -> Precedence {
  match @location {
    :absent if @status is none => :revisit_with_no_original
    :correction => :correction
    :target(target) if target == @address => :redirect_to_itself
    :absent | :target(_) | :broken => :any_other
  }
}

// Of two captures of one address, the one of higher rank is used, or else the later row.
pub fn Capture.rank(self) -> (Moment, Int) { (@made, Int(@precedence())) }

pub fn Capture.target(self) -> Text? {
  if @location is :target(target) { target } else { none }
}

pub spec fn Capture.forwards_to_itself(self) -> Bool {
  @location is :target(target) and target == @address
}
