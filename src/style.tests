fn has_font_size(class: Str, size: Int) -> Bool {
  sheet.xml().contains("\n.{class} \{ font-size: {size}px")
}

test "text is measured at the size that style.html gives it" {
  font = each(Font.all)
  expect has_font_size(font.class, font.size)
}

test "a note has the size that its letters' average width was found for" {
  expect has_font_size("note", 14)
}
