// Which of a fall's beats the commentary tells, and in what order.
import ./fall { Fall, Flight }
import ./story { Beat, Event }

// `ladder` is the one that it's about. A kick goes to them all, and so has none.
pub data Line { ladder: Size?, beat: Beat }

spec fn tells(lines: [Line], ladder: Size?, beat: Beat) -> Bool {
  any line in lines { line.ladder == ladder and identical(line.beat, beat) }
}

// Whether a ladder's own beat has to be told.
spec fn is_wanted(beat: Beat, flight: Flight, fall: Fall) -> Bool {
  beat.event is :left_the_wall(_) | :landed(_) | :stood
    or fall.flights.size == 1
    or every other in flight.beats { other.event is not :landed(_) }
}

pub fn lines(fall: Fall) -> List<Line> {
  // Each kick is told once, as nobody's.
  claim every beat in fall.flights[0].beats {
    if beat.event is :kicked(_) { tells(result, none, beat) }
  }

  claim result.count(it => it.beat.event is :kicked(_))
    == fall.flights[0].beats.count(it => it.event is :kicked(_))

  // Each ladder gets its other lines, except that one of several which lands gets only the main
  // ones.
  claim every index, flight in fall.flights {
    every beat in flight.beats {
      if beat.event is not :kicked(_) {
        tells(result, index, beat) == is_wanted(beat, flight, fall)
      }
    }
  }

  // Nothing is told of a ladder that it didn't do.
  claim every line in result {
    if line.ladder is some(index) {
      any beat in fall.flights[index].beats { identical(beat, line.beat) }
    }
  }

  // They're in order of time, and a kick is ahead of its moment's other lines.
  claim every i in 1..result.size {
    (first, second) = (result[i - 1].beat, result[i].beat)
    first.frame < second.frame
      or (first.frame == second.frame
        and (first.event is :kicked(_) or second.event is not :kicked(_)))
  }

  kicks = fall.flights[0].beats.filter(it => it.event is :kicked(_))
  var told = kicks.map(beat => Line { ladder: none, beat })
  for index, flight in fall.flights {
    invariant every line in told {
      if line.ladder is some(whose) {
        whose < index
          and is_wanted(line.beat, fall.flights[whose], fall)
          and any beat in fall.flights[whose].beats { identical(beat, line.beat) }
      }
    }

    invariant every earlier in 0..index {
      every beat in fall.flights[earlier].beats {
        if beat.event is not :kicked(_) and is_wanted(beat, fall.flights[earlier], fall) {
          tells(told, earlier, beat)
        }
      }
    }

    is_brief = fall.flights.size > 1 and flight.landing is not none
    own = flight.beats.filter(it => is_told(it.event, is_brief))
    told.append(own.map(beat => Line { ladder: index, beat }))
  }

  told.sorted_by(it => (it.beat.frame, it.beat.event is not :kicked(_)))
}

// Among several ladders, one that lands only gets the lines that are worth comparing.
table is_told(event: Event, is_brief: Bool) -> Bool {
  :kicked(_)                                | _ => false
  :left_the_wall(_) or :landed(_) or :stood | _ => true
  _                                         | _ => not is_brief
}
