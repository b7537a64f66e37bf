// The kept falls, each under its number and with its tick.
import json { Json }
import ./kept { Causes, Kept }

pub const most_kept = 6
pub type Number = Int where 1 <= it <= most_kept

pub data Entry is Json { fall: Kept, is_ticked: Bool }

pub type Shelf { pub readonly entries: Map<Number, Entry> = Map() }
pub Shelf is Json

pub fn Shelf.new() -> Shelf { Shelf {} }

pub fn Shelf.numbers(self) -> List<Number> { @entries.keys().sorted() }

fn Shelf.number_of(self, causes: Causes) -> Number? {
  for number, entry in @entries {
    if entry.fall.causes() == causes { return number }
  }

  none
}

// The number that a fall would take, or why it can't be kept.
pub type Verdict = room_at(Number) | no_fall | already_kept(Number) | full

pub fn Shelf.verdict(self, causes: Causes?) -> Verdict {
  if @number_of(causes else return :no_fall) is some(number) { return :already_kept(number) }
  for number in 1..=most_kept {
    if not @entries.has(number) { return :room_at(number) }
  }

  :full
}

pub fn Shelf.keep(edit self, fall: Kept) {
  if @verdict(fall.causes()) is :room_at(number) {
    @entries[number] = Entry { fall, is_ticked: true }
  }
}

pub fn Shelf.remove(edit self, number: Number) -> Entry? { @entries.swap_remove(number) }

// Undoes a removal, unless that number or that fall has been kept since.
pub fn Shelf.put_back(edit self, number: Number, entry: Entry) {
  if @entries.has(number) or @number_of(entry.fall.causes()) is not none { return }
  @entries[number] = entry
}

pub fn Shelf.tick(edit self, number: Number, is_ticked: Bool) {
  if edit @entries.get(number) is some(entry) { entry.is_ticked = is_ticked }
}

pub fn Shelf.untick_all(edit self) {
  for number in 1..=most_kept { @tick(number, false) }
}

// The falls to draw, in order, beside a board whose own fall has these causes.
pub fn Shelf.drawn(self, own: Causes?) -> List<Number> {
  @numbers().filter(number => @entries[number].is_ticked and own != @entries[number].fall.causes())
}
