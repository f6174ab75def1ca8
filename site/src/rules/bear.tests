import ./shapes { segment }

fn crosses_a_joint(line: Segment) -> Bool { joints.any(joint => joint.meets(line)) }

expect is_cloth(Point(0, 600)) and is_cloth(Point(-340, 545)) and is_cloth(Point(190, 50))
expect not is_cloth(Point(300, 200)) and not is_cloth(Point(0, 880))

test "he fits in his frame" {
  for corner in parts.flat_map(shape => shape.corners()) {
    expect corner.x.abs() < width / 2 and 0 < corner.y < height
  }
}

test "his neck, ears, shoulders and hips are joints" {
  side = each(-1, 1)
  expect crosses_a_joint(segment(0, 350, 0, 400))
  expect crosses_a_joint(segment(side * 100, 120, side * 180, 60))
  expect crosses_a_joint(segment(side * 100, 480, side * 250, 480))
  expect crosses_a_joint(segment(side * 120, 650, side * 160, 780))
}

test "his tummy, forehead and limbs have no joints inside them" {
  expect not crosses_a_joint(segment(-170, 600, 170, 600))
  expect not crosses_a_joint(segment(0, 390, 0, 810))
  expect not crosses_a_joint(segment(-120, 130, 120, 130))
  expect not crosses_a_joint(segment(220, 450, 380, 570))
  expect not crosses_a_joint(segment(120, 780, 370, 840))
}
