import ./shots { Shot }

test "on the smallest stage, the repaired hand never leaves the picture" {
  picture = Picture.new(55, 16)
  for number in 1..=300 {
    puzzle = Shot.new(number).puzzle
    camera = wide_camera(puzzle, picture)
    for pose in puzzle.known_repair.poses {
      (column, row) = camera.dot(pose.hand()).cell()
      expect 0 <= column < picture.columns and 0 <= row < picture.rows
    }
  }
}
