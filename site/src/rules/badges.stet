// Which events get a badge, in a lane or on the replay's floor. Some are kept in sight, by moving
// them apart. The rest are drawn behind those, where they happened, and may be hidden.
import ./runs { Kind, ms_per_tenth }
import ./timeline { Mark, Span, Window }

// Up to this many events are all kept in sight.
pub const few_events = 8

// A drawing has no room for more badges than these, besides those that explain its attempt.
pub const most_bystanders = 32
const most_picked_out = 10

// Whether a drawing of these events has enough of them in sight.
pub spec fn shows_enough(events: [Mark], in_sight: [Mark]) -> Bool {
  every event in events {
    (any seen in in_sight { seen.kind == event.kind })
      and if events.size <= 8 or event.role != :bystander { in_sight.has(event) }
  }
}

// Both lists are in the order of the log.
pub data Badges { in_sight: List<Mark>, behind: List<Mark> }

// A lane shows all of its events at once, so in a crowd the earliest are no more use than the rest.
// The kind that's picked out is in sight too.
pub fn for_lane(marks: [Mark], window: Window, spotlight: Kind?) -> Badges {
  claim shows_enough(marks.filter(it => window.has(it.at)), result.in_sight)

  shown = marks.filter(it => window.has(it.at))
  earliest = if shown.size <= few_events { shown.size } else { 0 }
  choose(shown, earliest, window, spotlight)
}

// A replay reaches its events one by one, and a pin never moves once it's down. So the earliest few
// stay in sight, since for a while they're all that the floor has.
pub fn for_floor(marks: [Mark], window: Window) -> Badges {
  claim keeps_essentials(marks.filter(it => window.has(it.at)), 8, result.in_sight)

  choose(marks.filter(it => window.has(it.at)), few_events, window, none)
}

spec fn keeps_essentials(marks: [Mark], earliest: Int, kept: [Mark]) -> Bool {
  every index, mark in marks {
    (any first in marks[..index + 1] { first.kind == mark.kind and kept.has(first) })
      and if index < earliest or mark.role != :bystander { kept.has(mark) }
  }
}

fn choose(shown: [Mark], earliest: Size, window: Window, spotlight: Kind?) -> Badges {
  claim keeps_essentials(shown, earliest, result.in_sight)

  needed = essential(shown, earliest)
  others = thinned(shown, window, spotlight).filter(it => not needed.has(it))
  Badges {
    in_sight: (needed + others.filter(it => it.kind == spotlight)).sorted_by(it => it.place),
    behind: others.filter(it => it.kind != spotlight),
  }
}

// The marks that have to stay in sight: this many of the earliest, those that explain the attempt,
// and the first of each kind.
fn essential(marks: [Mark], earliest: Size) -> List<Mark> {
  claim keeps_essentials(marks, earliest, result)

  var kept = List<Mark>()
  for index, mark in marks {
    if index < earliest or mark.role != :bystander or not kept.any(it => it.kind == mark.kind) {
      kept.push(mark)
    }
  }

  kept
}

// The marks that there's room to draw. In a crowd the kinds share that room, and one that has more
// than its share keeps the first in each stretch of the window. So a rare event keeps its badge.
fn thinned(shown: [Mark], window: Window, spotlight: Kind?) -> List<Mark> {
  var counts = List.filled(Kind.all.size, 0)
  for mark in shown {
    if mark.role == :bystander { counts[Int(mark.kind)] += 1 }
  }

  is_crowd = counts.sum() > most_bystanders
  share = if is_crowd { most_bystanders / counts.count(it => it > 0) } else { most_bystanders }
  var last_stretch = List.filled(Kind.all.size, -1), kept = List<Mark>()
  for mark in shown {
    kind = Int(mark.kind)
    room = if mark.kind == spotlight { min(share, most_picked_out) } else { share }
    if mark.role == :bystander and counts[kind] > room {
      // The stretches cover all of the window's last tenth, so that its very end is in one.
      stretch = (mark.at - window.from) * room / (window.to - window.from + ms_per_tenth)
      if stretch == last_stretch[kind] { continue }
      last_stretch[kind] = stretch
    }

    kept.push(mark)
  }

  kept
}

// A badge that a lane keeps in sight. It's for an event, or for the end of a span in which none
// came.
pub type Subject = event(Mark) | deadline(Span)

pub data Callout { kind: Kind, at: Int, subject: Subject }

pub fn Callout.mark(self) -> Mark? {
  if @subject is :event(mark) { mark } else { none }
}

// The events that are in sight and the deadlines in the window, from the earliest to the latest.
pub fn Badges.callouts(self, spans: [Span], window: Window) -> List<Callout> {
  claim every mark in @in_sight { result.filter_map(it => it.mark()).has(mark) }
  claim every span in spans {
    if span.observed is :absent | :unknown and window.has(span.to) {
      any callout in result { callout.subject == :deadline(span) }
    }
  }

  events = @in_sight.map(it => Callout { kind: it.kind, at: it.at, subject: :event(it) })
  deadlines = spans
    .filter(it => it.observed is :absent | :unknown and window.has(it.to))
    .map(it => Callout { kind: it.kind, at: it.to, subject: :deadline(it) })

  (events + deadlines).sorted_by(callout => callout.at)
}

// So a lane's callouts show enough of the events in its window.
pub proof fn lanes_show_enough(marks: [Mark], spans: [Span], spotlight: Kind?, window: Window) {
  claim shows_enough(
    marks.filter(it => window.has(it.at)),
    for_lane(marks, window, spotlight).callouts(spans, window).filter_map(it => it.mark()),
  )
}
