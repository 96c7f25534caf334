import ./samples { no, turn_slip_stop }

expect write_steps(turn_slip_stop() + [no(:restart, 12)])
  == "turn-5_slip-3_stop-5-obstacle_no-restart-12"

test "any sequence reads back as it was written" (drawn: List<Step>) {
  // The page keeps what's forbidden in the order of the kinds, with no repeats.
  steps = drawn[..min(drawn.size, max_steps)].map(step => Step {
    ..step,
    without: Kind.all.filter(kind => step.without.has(kind)),
  })

  expect read_steps(write_steps(steps)) == steps
}

test "any facets read back as they were written" (floors: List<Floor>, loads: List<Load>) {
  facets = Facets {
    floors: Floor.all.filter(it => floors.has(it)).map(it => "{it.label}"),
    loads: Load.all.filter(it => loads.has(it)).map(it => "{it.label}"),
  }

  expect read_facets(write_facets(facets)) == facets
}

// Reads a query such as "?steps=turn-5&logs=file".
fn link_in(query: Str) -> Link {
  parameters = query.trim_prefix("?").split('&').list()
  Link.read(
    name => parameters.filter_map(it => it.strip_prefix("{name}=")).first().map(it => "{it}")
  )
}

test "a link reads back from its query, so the address is written just once for a search" {
  facets = each(Facets {}, Facets { floors: ["Epoxy"], loads: ["Heavy"] })
  link = Link(turn_slip_stop().first_items(each(0, 3)), facets, each(false, true))
  expect link_in("{link.query()}") == link
}

test "a damaged sequence isn't read" {
  too_long = List.filled(7, "turn-5").join("_")
  for text in ["turn", "turn-0", "turn-31", "fly-5", "turn-5_", "turn-5-fly", "no-", too_long] {
    expect read_steps(text) is none
  }
}
