import ./route { area_around }
import ./runs { Kind }
import ./samples { log_of }
import ./timeline { Role }

const window = Window { from: -3000, to: 7000 }

fn pins_of(marks: [Mark]) -> List<Pin> {
  route = Route(log_of("end 30_000"), 10_000, window)
  pins_for(marks, window, route, area_around([route]))
}

fn marks_of(events: [(Kind, Int, Role)]) -> List<Mark> {
  List.filled_by(events.size, place => {
    (kind, at, role) = events[place]
    Mark { place, kind, at, role }
  })
}

test "a pin stands above its event's place, and only one that's in the way of another moves" {
  pins = pins_of(marks_of([(:turn, 0, :used), (:slip, 1, :used), (:stop, 5000, :used)]))
  expect pins.map(pin => pin.at == Spot { ..pin.happened, y: pin.happened.y - 100 })
    == [true, false, true]
}

type Time = Int where -3000 <= it <= 7000

test "there's room for the most pins that have to be in sight, wherever they crowd" (at: Time) {
  marks = marks_of(
    List.filled(100, (Kind.turn, Int(at), Role.bystander))
      + Kind.all.map(kind => (kind, Int(at), Role.bystander))
      + List.filled(6, (Kind.slip, Int(at), Role.used))
  )

  expect pins_of(marks).count(pin => not pin.is_behind) == 25
}

test "there's still a clear spot when 25 are taken so as to block the most" {
  taken = List.filled_by(25, i => Spot { x: 149 + 199 * (i % 9), y: 149 + 199 * (i / 9) })
  expect nearest_clear(top_left, taken).y > 400
}
