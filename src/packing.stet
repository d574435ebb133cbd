// Arranges boxes on shelves, in their order. Short ones are stacked beside a taller one.

pub const gutter = 14

pub data Extent { width: Int, height: Int }
pub data Corner { x: Int, y: Int }
pub data Packing { corners: List<Corner>, height: Int }

pub fn pack(boxes: [Extent], width: Int) -> Packing {
  require boxes.all(box => box.width <= width)

  var corners = List<Corner>()
  var shelf_top = 0, bottom = 0          // The last shelf lies between these.
  var column = 0, right = 0, filled = 0  // Its last column lies between the first two.
  for box in boxes {
    if filled + box.height > bottom or column + box.width > width {
      if right + box.width > width {
        shelf_top = bottom
        right = 0
      }

      column = right
      filled = shelf_top
    }

    corners.push(Corner { x: column, y: filled })
    filled += box.height + gutter
    right = max(right, column + box.width + gutter)
    bottom = max(bottom, filled)
  }

  Packing { corners, height: bottom }
}
