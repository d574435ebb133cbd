test "short boxes stack beside a tall one, and a full shelf starts another" {
  (tall, short) = (Extent { width: 100, height: 100 }, Extent { width: 100, height: 40 })
  expect pack([tall, short, short, short], 250) == Packing {
    corners: [
      Corner { x: 0, y: 0 },
      Corner { x: 114, y: 0 },
      Corner { x: 114, y: 54 },
      Corner { x: 0, y: 114 },
    ],
    height: 168,
  }
}

test "boxes stay in bounds and never overlap" (sizes: List<(u8, u8)>, spare: u8) {
  boxes = sizes.map(((width, height)) => Extent { width, height })
  width = 255 + Int(spare)
  packed = pack(boxes, width)
  for i, a in packed.corners {
    expect 0 <= a.x <= width - boxes[i].width and 0 <= a.y <= packed.height - boxes[i].height
    for j, b in packed.corners[..i] {
      expect a.x >= b.x + boxes[j].width or a.y >= b.y + boxes[j].height
    }
  }
}
