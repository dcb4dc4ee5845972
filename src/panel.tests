fn framed(rotation: Rotation) -> Panel {
  frame = Frame { top: 1, right: 2, bottom: 3, left: 4 }
  Panel { id: "a", x: 100, y: 200, width: 16, height: 9, rotation, frame }
}

test "a panel's frame turns with it" {
  expect framed(0).glass() == Rect { x: 104, y: 201, width: 16, height: 9 }
  expect framed(90).glass() == Rect { x: 103, y: 204, width: 9, height: 16 }
  expect framed(180).glass() == Rect { x: 102, y: 203, width: 16, height: 9 }
  expect framed(270).glass() == Rect { x: 101, y: 202, width: 9, height: 16 }
  expect framed(each(0, 180)).outline() == Rect { x: 100, y: 200, width: 22, height: 13 }
  expect framed(each(90, 270)).outline() == Rect { x: 100, y: 200, width: 13, height: 22 }
}
