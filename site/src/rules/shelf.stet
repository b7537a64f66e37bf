// The kept falls, each under its number and with its tick.
import json { Json }
import ./kept { Causes, Kept }

pub const most_kept = 6
pub type Number = Int where 1 <= it <= most_kept

pub data Entry is Json { fall: Kept, is_ticked: Bool }

pub type Shelf { pub readonly entries: Map<Number, Entry> = Map() }
  // No fall is kept twice.
  // allow(slow-guard): there are only six numbers.
  claim every a, first in @entries {
    every b, second in @entries { a == b or first.fall.causes() != second.fall.causes() }
  }

pub Shelf is Json

pub fn Shelf.new() -> Shelf { Shelf {} }

pub fn Shelf.numbers(self) -> List<Number> { @entries.keys().sorted() }

// Whether it has the very same falls as the other, under the same numbers, whatever their ticks.
spec fn Shelf.has_falls_of(self, other: Shelf) -> Bool {
  every number: Number {
    identical(@entries.get(number)?.fall, other.entries.get(number)?.fall)
  }
}

// Whether the two are alike at every number but this one.
spec fn Shelf.differs_only_at(self, other: Shelf, changed: Number) -> Bool {
  every number: Number {
    number == changed or identical(@entries.get(number), other.entries.get(number))
  }
}

spec fn Shelf.holds(self, causes: Causes) -> Bool {
  any _, entry in @entries { entry.fall.causes() == causes }
}

fn Shelf.number_of(self, causes: Causes) -> Number? {
  for number, entry in @entries {
    if entry.fall.causes() == causes { return number }
  }

  none
}

// The number that a fall would take, or why it can't be kept.
pub type Verdict = room_at(Number) | no_fall | already_kept(Number) | full

pub fn Shelf.verdict(self, causes: Causes?) -> Verdict {
  claim match (result, causes) {
    (:no_fall, none) => true
    (:already_kept(number), some(it)) => @entries.get(number)?.fall.causes() == it
    (:full, some(it)) => not @holds(it) and every number: Number { @entries.has(number) }
    (:room_at(number), some(it)) => not @holds(it)
      and not @entries.has(number)
      and every lower in 1..number { @entries.has(lower) }
    else => false
  }

  if @number_of(causes else return :no_fall) is some(number) { return :already_kept(number) }
  for number in 1..=most_kept {
    if not @entries.has(number) { return :room_at(number) }
  }

  :full
}

pub fn Shelf.keep(edit self, fall: Kept) {
  claim match (old self).verdict(fall.causes()) {
    :room_at(number) => identical(@entries.get(number), some(Entry { fall, is_ticked: true }))
      and @differs_only_at(old self, number)
    else => identical(self, old self)
  }

  // Keeping one fall never costs another.
  claim every number, entry in old @entries { identical(@entries.get(number), some(entry)) }

  if @verdict(fall.causes()) is :room_at(number) {
    @entries[number] = Entry { fall, is_ticked: true }
  }
}

pub fn Shelf.remove(edit self, number: Number) -> Entry? {
  claim identical(result, (old @entries).get(number))
  claim not @entries.has(number) and @differs_only_at(old self, number)

  @entries.swap_remove(number)
}

// Undoes a removal, unless that number or that fall has been kept since.
pub fn Shelf.put_back(edit self, number: Number, entry: Entry) {
  claim if (old @entries).has(number) or (old self).holds(entry.fall.causes()) {
    identical(self, old self)
  } else {
    identical(@entries.get(number), some(entry)) and @differs_only_at(old self, number)
  }

  if @entries.has(number) or @number_of(entry.fall.causes()) is not none { return }
  @entries[number] = entry
}

pub fn Shelf.tick(edit self, number: Number, is_ticked: Bool) {
  claim @has_falls_of(old self) and @differs_only_at(old self, number)
  claim if @entries.get(number) is some(entry) { entry.is_ticked == is_ticked }

  if edit @entries.get(number) is some(entry) { entry.is_ticked = is_ticked }
}

pub fn Shelf.untick_all(edit self) {
  claim @has_falls_of(old self) and every _, entry in @entries { not entry.is_ticked }

  for number in 1..=most_kept { @tick(number, false) }
}

// The falls to draw, in order, beside a board whose own fall has these causes.
pub fn Shelf.drawn(self, own: Causes?) -> List<Number> {
  claim every number: Number {
    result.has(number)
      == (@entries.get(number) is some(entry) and entry.is_ticked and own != entry.fall.causes())
  }

  @numbers().filter(number => @entries[number].is_ticked and own != @entries[number].fall.causes())
}
