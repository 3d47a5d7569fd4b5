fn overlap(a: Area, b: Area) -> Bool {
  a.low.x < b.high.x and b.low.x < a.high.x and a.low.y < b.high.y and b.low.y < a.high.y
}

fn target_at(center: Pixel) -> Target { Target { center, radius: 5.0, heading: vec2(1.0, 0.0) } }

test "a label goes where it's wanted if there's room" {
  var space = LabelSpace.new()
  expect space.find_room(target_at(vec2(300.0, 300.0)), vec2(40.0, 10.0))
    == Area { low: vec2(307.0, 295.0), high: vec2(347.0, 305.0) }
}

test "a label keeps off a line" {
  var space = LabelSpace.new()
  space.reserve_line(vec2(320.0, 100.0), vec2(320.0, 500.0))
  area = space.find_room(target_at(vec2(300.0, 300.0)), vec2(40.0, 10.0)) else panic("there's room")
  expect area.high.x < 320.0
}

test "labels in a corner stay on the plot and apart" (requests: List<(u8, u8, u8)>) {
  var space = LabelSpace.new(), placed = List<Area>()
  for (x, y, width) in requests {
    target = target_at(vec2(frame.left + F64(x), frame.top + F64(y)))
    area = space.find_room(target, vec2(F64(width), 14.0)) else continue
    expect area.low.x >= frame.left and area.low.y >= frame.top
    expect not placed.any(other => overlap(area, other))
    placed.push(area)
  }
}

test "a full plot has no room" {
  var space = LabelSpace.new()
  space.reserve(Area.around(frame.middle(), vec2(900.0, 640.0)), :light)
  expect space.find_room(target_at(frame.middle()), vec2(40.0, 10.0)) is none
}

test "a label may be tied across sherds, but not across other labels" {
  var space = LabelSpace.new()
  obstacle = each(Obstacle.all)
  space.reserve(Area.around(frame.middle(), vec2(80.0, 80.0)), obstacle)
  room = space.find_room(target_at(frame.middle()), vec2(40.0, 10.0))
  expect (room is none) == (obstacle is :solid)
}
