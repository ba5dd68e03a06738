test "squares are in reading order, and centered in the panel" {
  area = Area { x: 0.0, y: 0.0, width: 332.0, height: 332.0 }
  panel = QuiltPanel.new(Grid { columns: 3, rows: 2 }, area)
  expect panel.side == 100.0
  expect panel.center(0) == Point { x: 66.0, y: 116.0 }
  expect panel.center(2) == Point { x: 266.0, y: 116.0 }
  expect panel.center(3) == Point { x: 66.0, y: 216.0 }
}
