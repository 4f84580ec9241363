// The size of the real board. Lengths are in micrometers, so that a hundredth of either unit is a
// whole number, and nothing that's typed is rounded.
import json { Json }
import unicode

pub const shortest_side = 100_000
pub const longest_side = 10_000_000
pub const most_ratio = 10

pub type Length = Int where shortest_side <= it <= longest_side

pub data BoardSize { width: Length, height: Length }
  where width <= most_ratio * height and height <= most_ratio * width

pub BoardSize is Json

pub fn BoardSize.shorter(self) -> Length { min(@width, @height) }

pub fn BoardSize.is_tall(self) -> Bool { @height > @width }

// The sizes that have a button, in centimeters.
pub table Preset | label: Str  | width: Int | height: Int {
  shopfront      | "Shopfront" | 140        | 90
  plank          | "Plank"     | 190        | 90
  square         | "Square"    | 90         | 90
  tall           | "Tall"      | 90         | 115
}

pub Preset is Json

pub fn Preset.size(self) -> BoardSize {
  BoardSize { width: @width * 10_000, height: @height * 10_000 }
}

// How many stretches there are along each short side, between the corners.
pub table Border | label: Str | stretches: Int {
  bold           | "Bold"     | 1
  medium         | "Medium"   | 2
  fine           | "Fine"     | 4
}

pub Border is Json

pub table Unit | hundredth: Int {
  cm           | 100
  inches       | 254
}

pub Unit is Json

// Reads digits with up to two decimals. A number that's too large to hold comes back as the largest
// Int, which no board is as long as.
pub fn Unit.read(self, text: Str) -> Int? {
  number = unicode.trim(text).replace(",", ".")
  (whole, after_point) = number.cut('.')
  decimals = after_point else ""
  digits = whole + decimals.pad_end(2, '0')
  if whole.is_empty() or decimals.size > 2 or not digits.bytes.all(byte => byte.is_digit()) {
    return none
  }

  digits.parse_digits(10)?.checked_mul(@hundredth) else Int.max_value()
}

// Rounds to two decimals.
pub fn Unit.show(self, length: Int) -> Text {
  decimal_text((length + @hundredth / 2) / @hundredth, places: 2)
}

pub fn in_millimeters(length: Length) -> Text { "{decimal_text(length, places: 3)}mm" }

// Puts a point before the last `places` digits, and leaves out the zeros that end a fraction.
pub fn decimal_text(digits: Int, places: Int) -> Text {
  require digits >= 0 and places >= 0

  if places == 0 { return "{digits}" }
  if digits % 10 == 0 { return decimal_text(digits / 10, places - 1) }
  one = Int(10).pow(places)
  "{digits / one}.{(digits % one).zero_pad(places)}"
}
