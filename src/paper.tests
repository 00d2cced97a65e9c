import ./layout

test "a booklet's sheets stay in place, and are isolated only if there are many" {
  count = each(2, 30, 31)
  drawings = List.filled_by(count, at => sheet("Outwit", "Subtitle", "", "slime --seed {at}"))
  sheets = List.filled_by(count, at => labeled(drawings[at], "Maze {at + 1} of {count}"))
  whole = booklet_file("", sheets)
  layout.check_booklet(whole, drawings.map(drawing => file("", [drawing])), covers: 0)
  expect whole.count("<foreignObject ") == if count == 31 { 31 } else { 0 }
}
