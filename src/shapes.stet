// The small drawings that the cards and the legend share. Each is centered on (0, 0), and takes its
// color from the group around it.
import markup
import ./fates { Fate }

pub fn moved(x: Int, y: Int, shape: Html) -> Html {
  "<g transform='translate({x} {y})'>{shape}</g>"
}

// About how far a symbol reaches from its middle.
pub const symbol_radius = 13

// The fates differ in shape as well as in color.
pub fn symbol(fate: Fate) -> Html {
  match fate {
    :page =>
      "<circle class='solid' r='13'/><path class='glyph' d='M-4.5-6.5h6l3 3v10h-9zM-2 0h4M-2 3h4'/>"
    :dead_end => "<rect class='solid' x='-12' y='-12' width='24' height='24' rx='4'/><path class='glyph bold' d='M-5-5 5 5M5-5-5 5'/>"
    :endless =>
      "<circle class='hop' r='10' stroke-width='3'/><path class='solid' d='M-3-16 6-10-3-4z'/>"
    :unknown =>
      "<circle class='hollow' r='12.5' stroke-dasharray='3.5 3'/><text class='query' y='5'>?</text>"
  }
}

pub fn dot() -> Html { "<circle class='hollow' r='4.5'/>" }

pub const fan_length = 32

// Spreads from its tip to the right if `sign` is 1, or to the left if it's -1. It has a rib for
// each address, as far as they fit.
pub fn fan(count: Int, sign: Int) -> Html {
  require count >= 2

  ribs = min(count, 9)
  points = List.filled_by(ribs, i => {
    angle = F64(i) / F64(ribs - 1) * 1.1 - 0.55
    "{(F64(sign * fan_length) * angle.cos()).to_fixed(1)} {(F64(fan_length) * angle.sin()).to_fixed(1)}"
  })

  "<path class='leaf' d='M0 0L{points.join("L")}z'/><path class='ribs' d='M0 0L{points.join("M0 0L")}'/>"
}

// Lies like a fan, and is as long.
pub fn beads(sign: Int) -> Html {
  "<path class='ribs' d='M0 0H{sign * fan_length}'/>{List.filled_by(3, i => moved(sign * 14 * i, 0, dot()))}"
}

// Points to the right when `degrees` is 0, and turns clockwise.
pub fn arrow(degrees: Int, line_width: F64) -> Html {
  scale = (0.75 + line_width / 8.0).to_fixed(2)
  "<path class='solid' d='M-5-5.5 6 0-5 5.5-3 0z' transform='rotate({degrees}) scale({scale})'/>"
}
