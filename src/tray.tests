test "every option has a place of its own inside the tray" {
  area = Area { x: 24.0, y: 600.0, width: 1232.0, height: 156.0 }
  patch_count = each(1, 2, 9, 10, 16, 37, 100)
  tray = Tray.new(patch_count, area)
  size = tray.patch_size()
  centers =
    List.filled_by(4 * patch_count, at => tray.center(Choice { patch: at / 4, turn: at % 4 }))
  for at, center in centers {
    expect area.x < center.x - size / 2.0 and center.x + size / 2.0 < area.x + area.width
    expect area.y < center.y - size / 2.0 and center.y + size / 2.0 < area.y + area.height
    expect centers[..at].all(
      other => (other.x - center.x).abs() > size or (other.y - center.y).abs() > size
    )
  }
}
