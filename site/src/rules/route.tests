import ./samples { log_of }

const window = Window { from: -3000, to: 10_000 }

fn place(route: Route, time: F64) -> Text {
  pose = route.pose_at(time)
  "{pose.x.to_fixed(2)} {pose.y.to_fixed(2)} {pose.heading.to_fixed(0)}"
}

test "a robot's status follows its log" {
  log = log_of("stop 1000, help 1500, restart 2000, dock 3000, end 4000")
  expect [-1, 0, 999, 1000, 1999, 2000, 3000, 4000, 4001].map(time => status_at(log, time))
    == [:unstarted, :driving, :driving, :stopped, :stopped, :driving, :docked, :docked, :unlogged]
}

test "a robot moves only while it's known to be driving" {
  route = Route(log_of("slip 10_000, stop 12_000, restart 15_000, end 16_900"), 10_000, window)
  expect [-3.0, 0.0, 1.05, 2.0, 5.0, 7.0, 10.0].map(seconds => place(route, 1000.0 * seconds)) == [
    "-3.00 0.00 0",
    "0.00 0.00 0",
    "1.05 0.00 0",
    "2.00 0.00 0",
    "2.00 0.00 0",
    "4.00 0.00 0",
    "4.00 0.00 0",
  ]
}

test "the attempt's turn is to the right, and the next is to the left" {
  route = Route(log_of("turn 2000, turn 10_000, turn 16_000, end 30_000"), 10_000, window)
  expect [0.0, 500.0, 1000.0, 6000.0, 7000.0].map(time => route.pose_at(time).heading)
    == [-90.0, -45.0, 0.0, 0.0, -90.0]
}

test "the area holds every route, and no shelf is in the way" {
  routes = ["turn 10_000, stop 12_000, end 30_000", "turn 10_000, turn 13_000, end 30_000"].map(
    log => Route(log_of(log), 10_000, window)
  )
  area = area_around(routes)
  racks = shelves(area, routes)
  expect racks.size > 5
  for pose in routes.flat_map(route => route.poses) {
    expect area.x < pose.x < area.x + area.width and area.y < pose.y < area.y + area.height
    expect not racks.any(
      it => it.x <= pose.x <= it.x + it.width and it.y <= pose.y <= it.y + it.height
    )
  }
}
