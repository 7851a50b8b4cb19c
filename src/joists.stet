// Lays the joists across the bays, once those are framed.
part of framing

// Joists go on centers from the deck's left edge, and along every edge that runs their way.
fn joist_positions(bays: [Rect], spacing: Int) -> List<Int> {
  claim every bay in bays { result.has(bay.x.from) and result.has(bay.x.to) }

  var lines = bays.flat_map(bay => [bay.x.from, bay.x.to])
  (some(left), some(right)) = (lines.min(), lines.max()) else return []
  for x in left..right by spacing { lines.push(x) }
  lines.sort()
  lines.dedup()
  lines
}

// A joist on the line between two bays runs the depth of both, and rests on the beams of both.
fn joists_at(x: Int, framed: [FramedBay]) -> List<Joist> {
  claim every joist in result {
    every y in joist.run.supports { needs_bearing(framed, joist.x, y) }
  }

  claim every joist in result {
    joist.x == x and every y in joist.run.extent.from..=joist.run.extent.to {
      if needs_bearing(framed, x, y) { joist.run.supports.has(y) }
    }
  }

  crossed = framed.filter(bay => bay.width.has(x)).sorted_by(bay => bay.run.extent.from)
  var joists = List<Joist>()
  for at, bay in crossed {
    invariant every j in 0..joists.size {
      every i in 0..j { joists[i].run.extent.to < joists[j].run.extent.from }
    }

    invariant every joist in joists {
      every later in crossed[at..] { joist.run.extent.from <= later.run.extent.from }
    }

    invariant every done in crossed[..at] {
      every y in done.run.supports {
        any joist in joists { joist.run.supports.has(y) }
      }
    }

    invariant every joist in joists {
      joist.x == x and every y in joist.run.supports { needs_bearing(framed, x, y) }
    }

    if joists.last() is some(last) and last.run.extent.touches(bay.run.extent) {
      joists[joists.size - 1].run.join(bay.run)
    } else {
      joists.push(Joist { x, run: bay.run })
    }
  }

  prove every y: Int {
    if needs_bearing(framed, x, y) {
      any joist in joists { joist.run.supports.has(y) }
    }
  }

  joists
}
