// What's in the Width and Height fields, and the last good size that they gave.
import ./sizes { BoardSize, Length, Unit, most_ratio }

pub table Field | label: Str {
  width         | "Width"
  height        | "Height"
}

pub type Refusal = no_number(Field) | out_of_range(Field) | too_narrow

pub fn Refusal.concerns(self, field: Field) -> Bool {
  match self {
    :no_number(refused) | :out_of_range(refused) => refused == field
    :too_narrow => true
  }
}

pub type Entry {
  pub readonly size: BoardSize,
  pub readonly unit: Unit,
  // A side that hasn't been typed keeps its exact length, though its field shows it rounded.
  typed_width: Text? = none,
  typed_height: Text? = none,
}

pub fn Entry.new(size: BoardSize, unit: Unit) -> Entry {
  claim result.size == size and result.unit == unit and result.refusal() is none

  Entry { size, unit }
}

fn Entry.side(self, field: Field) -> (Text?, Length) {
  match field {
    :width => (@typed_width, @size.width)
    :height => (@typed_height, @size.height)
  }
}

pub fn Entry.text(self, field: Field) -> Text {
  (typed, length) = @side(field)
  typed else @unit.show(length)
}

// The length that a field stands for.
fn Entry.reading(self, field: Field) -> Int? {
  (typed, length) = @side(field)
  if typed is some(text) { @unit.read(text) } else { length }
}

fn Entry.length(self, field: Field) -> Length {
  reading = @reading(field) else fail Refusal.no_number(field)
  Length.of(reading) else fail Refusal.out_of_range(field)
}

fn Entry.judge(self) -> BoardSize {
  (width, height) = (@length(:width), @length(:height))
  if max(width, height) > most_ratio * min(width, height) { fail Refusal.too_narrow }
  BoardSize { width, height }
}

pub fn Entry.refusal(self) -> Refusal? {
  claim (result is none) == are_allowed(@reading(:width), @reading(:height))

  _ = @judge() catch refusal { return refusal }
  none
}

spec fn are_allowed(width: Int?, height: Int?) -> Bool {
  (some(x), some(y)) = (width, height) else return false
  100_000 <= min(x, y) and max(x, y) <= 10_000_000 and max(x, y) <= 10 * min(x, y)
}

pub fn Entry.write(edit self, field: Field, text: Str) {
  claim @unit == old @unit and @reading(field) == @unit.read(text)
  claim if @refusal() is none {
    @reading(:width) == some(@size.width) and @reading(:height) == some(@size.height)
  } else {
    @size == old @size
  }

  // Typing one side never alters the other.
  claim every other: Field {
    other == field or @reading(other) == (old self).reading(other)
  }

  match field {
    :width => @typed_width = text
    :height => @typed_height = text
  }

  @size = @judge() catch _ { return }
}
