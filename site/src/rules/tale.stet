// Which of a fall's beats the commentary tells, and in what order.
import ./fall { Fall, Flight }
import ./story { Beat }

// `ladder` is the one that it's about. A kick goes to them all, and so has none.
pub data Line { ladder: Size?, beat: Beat }

spec fn tells(lines: [Line], ladder: Size?, beat: Beat) -> Bool {
  any line in lines { line.ladder == ladder and identical(line.beat, beat) }
}

// Whether a ladder's own beat has to be told.
spec fn is_wanted(beat: Beat, flight: Flight, fall: Fall) -> Bool {
  beat.event is :parted(_) | :landed(_) | :stood
    or fall.flights.size == 1
    or every other in flight.beats { other.event is not :landed(_) }
}

pub fn lines(fall: Fall) -> List<Line> {
  // Each kick is told once, as nobody's.
  claim every beat in fall.flights[0].beats {
    if beat.event is :kicked(_) { tells(result, none, beat) }
  }

  claim result.count(it => it.beat.event is :kicked(_))
    == fall.flights[0].beats.count(it => it.event is :kicked(_))

  // Each ladder gets its other lines, except that one of several which lands gets only the main
  // ones.
  claim every index, flight in fall.flights {
    every beat in flight.beats {
      if beat.event is not :kicked(_) {
        tells(result, index, beat) == is_wanted(beat, flight, fall)
      }
    }
  }

  // They're in order of time, and a kick is ahead of its moment's other lines.
  claim every i in 1..result.size {
    (first, second) = (result[i - 1].beat, result[i].beat)
    first.frame < second.frame
      or (first.frame == second.frame
        and (first.event is :kicked(_) or second.event is not :kicked(_)))
  }

  var told = List<Line>()
  for index, flight in fall.flights {
    for beat in flight.beats {
      is_minor = beat.event is :kicked(_) | :slipped | :returned | :stopped | :cut_off
      ladder = if beat.event is :kicked(_) { none } else { some(index) }
      if not (fall.flights.size > 1 and is_minor) { told.push(Line { ladder, beat }) }
    }
  }

  told.sorted_by(it => it.beat.frame)
}
