import ./samples { log_of }

const window = Window { from: -30, to: 100 }

fn place(route: Route, time: F64) -> Text {
  pose = route.pose_at(time)
  "{pose.x.to_fixed(2)} {pose.y.to_fixed(2)} {pose.heading.to_fixed(0)}"
}

test "a robot's status follows its log" {
  log = log_of("stop 10, help 15, restart 20, dock 30, end 40")
  expect [-1, 0, 9, 10, 19, 20, 30, 40, 41].map(time => status_at(log, time))
    == [:waiting, :driving, :driving, :stopped, :stopped, :driving, :docked, :docked, :unlogged]
}

test "a robot moves only while it's known to be driving" {
  route = Route(log_of("slip 100, stop 120, restart 150, end 169"), 100, window)
  expect [-30.0, 0.0, 10.5, 20.0, 50.0, 70.0, 100.0].map(time => place(route, time)) == [
    "-3.00 0.00 0",
    "0.00 0.00 0",
    "1.05 0.00 0",
    "2.00 0.00 0",
    "2.00 0.00 0",
    "4.00 0.00 0",
    "4.00 0.00 0",
  ]
}

test "the attempt's turn is to the right, and the next is to the left" {
  route = Route(log_of("turn 20, turn 100, turn 160, end 300"), 100, window)
  expect [0.0, 5.0, 10.0, 60.0, 70.0].map(time => route.pose_at(time).heading)
    == [-90.0, -45.0, 0.0, 0.0, -90.0]
}

test "the area holds every route, and no shelf is in the way" {
  routes = ["turn 100, stop 120, end 300", "turn 100, turn 130, end 300"].map(
    log => Route(log_of(log), 100, window)
  )
  area = area_around(routes)
  racks = shelves(area, routes)
  expect racks.size > 5
  for pose in routes.flat_map(route => route.poses) {
    expect area.x < pose.x < area.x + area.width and area.y < pose.y < area.y + area.height
    expect not racks.any(
      it => it.x <= pose.x <= it.x + it.width and it.y <= pose.y <= it.y + it.height
    )
  }
}
