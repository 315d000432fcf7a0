test "the rectangle round some points is the smallest, and numbers its cells in reading order" {
  rectangle = Rectangle.around([Point { row: 2, column: -1 }, Point { row: 1, column: 1 }])
  expect rectangle == Rectangle { corner: Point { row: 1, column: -1 }, height: 2, width: 3 }
  expect rectangle.position(Point { row: 2, column: 0 }) == 4 and rectangle.area() == 6

  (row, column) = each((0, 0), (3, 0), (1, -2), (1, 2))
  expect rectangle.position(Point { row, column }) is none
}
