// Sequences to start from.
import ./runs { Kind }
import ./steps { Seconds, Step }

pub table Example | question: Str {
  stall           | "Stalls after a tight turn"
  stuck           | "Stalls, and stays stuck"
  no_traction     | "Slips with no traction control"
  no_brakes       | "Sees an obstacle, and doesn't stop"
  no_signal       | "Loses its signal for good"
}

pub fn Example.steps(self) -> List<Step> {
  match self {
    :stall => [
      Step { kind: :turn },
      Step { kind: :slip, seconds: 3, without: [:obstacle] },
      Step { kind: :stop, seconds: 5, without: [:obstacle] },
    ]
    :stuck => Example.stall.steps() + [absence(:restart, 12)]
    :no_traction => [Step { kind: :slip }, absence(:traction, 4)]
    :no_brakes => [Step { kind: :obstacle }, absence(:stop, 3)]
    :no_signal => [
      Step { kind: :dropout },
      Step { kind: :stop, seconds: 8 },
      absence(:reconnect, 10),
    ]
  }
}

fn absence(kind: Kind, seconds: Seconds) -> Step { Step { kind, is_absent: true, seconds } }
