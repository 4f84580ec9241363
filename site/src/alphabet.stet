// A sign painter's capitals, as strokes of a round brush. They're drawn here, and not set in a
// font, so that a saved sign looks the same on any computer. A capital runs from y = 0 down to 100.

pub data Glyph { width: Int, strokes: Literal }

pub fn glyph(letter: Char) -> Glyph? {
  (width, strokes) = try drawing(letter)
  Glyph { width, strokes }
}

table drawing(letter: Char) -> (Int, Literal)? {
  ' '               => (12, "")
  'A'               => (66, "M0 100L30 0H36L66 100M10 72H56")
  'B'               => (56, "M0 47H26C60 47 60 0 26 0H0V100H28C66 100 66 47 26 47")
  'C'               => (62, "M62 10Q53 0 39 0C-13 0 -13 100 39 100Q54 100 63 89")
  'D'               => (62, "M0 0V100H20C76 100 76 0 20 0Z")
  'E'               => (48, "M48 0H0V100H48M0 48H38")
  'F'               => (46, "M48 0H0V100M0 50H38")
  'G'               => (66, "M62 10Q53 0 39 0C-13 0 -13 100 39 100Q66 100 66 72V56H42")
  'H'               => (58, "M0 0V100M58 0V100M0 50H58")
  'I'               => (0, "M0 0V100")
  'J'               => (44, "M44 0V72Q44 100 21 100Q3 100 -1 83")
  'K'               => (56, "M0 0V100M54 0L0 62M19 43L57 100")
  'L'               => (42, "M0 0V100H46")
  'M'               => (82, "M0 100L4 0H9L41 76L73 0H78L82 100")
  'N'               => (60, "M0 100V0H3L57 100H60V0")
  'O'               => (72, "M36 0C-12 0 -12 100 36 100C84 100 84 0 36 0Z")
  'P'               => (54, "M0 100V0H25C66 0 66 57 25 57H0")
  'Q'               => (72, "M36 0C-12 0 -12 100 36 100C84 100 84 0 36 0ZM42 76Q54 106 76 108")
  'R'               => (57, "M0 100V0H25C65 0 65 54 25 54H0M28 54L57 100")
  'S'               => (55, "M52 9Q42 0 28 0C-3 0 -8 36 26 48C66 61 62 100 27 100Q10 100 0 88")
  'T'               => (60, "M-2 0H62M30 0V100")
  'U'               => (60, "M0 0V66Q0 100 30 100Q60 100 60 66V0")
  'V'               => (64, "M0 0L30 100H34L64 0")
  'W'               => (102, "M0 0L22 100H26L51 20L76 100H80L102 0")
  'X'               => (60, "M1 0L60 100M59 0L0 100")
  'Y'               => (60, "M-1 0L30 56L61 0M30 56V100")
  'Z'               => (56, "M2 0H55L0 100H56")
  'Ø'               => (72, "M36 0C-12 0 -12 100 36 100C84 100 84 0 36 0ZM70 -5L2 105")
  'Æ'               => (100, "M0 100L46 0H100M56 0V100H100M56 48H91M14 72H56")
  'Œ'               => (104, "M104 0H40C-13 0 -13 100 40 100H104M58 0V100M58 48H95")
  'Ł'               => (56, "M14 0V100H60M-4 64L42 36")
  '0'               => (58, "M29 0C-10 0 -10 100 29 100C68 100 68 0 29 0Z")
  '1'               => (26, "M0 18L26 0V100")
  '2'               => (54, "M1 15Q9 0 27 0C56 0 62 32 38 56L0 100H54")
  '3'               => (54, "M2 10Q12 0 26 0C59 0 59 47 22 47C65 47 63 100 26 100Q9 100 0 88")
  '4'               => (62, "M46 100V0H42L0 72H62")
  '5'               => (54, "M49 0H8L4 44C66 24 68 100 25 100Q9 100 0 90")
  '6'               => (56, "M44 0Q0 6 0 66Q0 100 28 100C65 100 65 42 30 42Q8 42 0 62")
  '7'               => (52, "M0 0H53Q24 48 18 100")
  '8'               => (56, "M28 0C-3 0 -3 46 28 46C65 46 65 100 28 100C-9 100 -9 46 28 46C59 46 59 0 28 0Z")
  '9'               => (56, "M12 100Q56 94 56 34Q56 0 28 0C-9 0 -9 58 26 58Q48 58 56 38")
  '&'               => (78, "M78 100L22 38C6 18 16 0 33 0C55 0 60 28 32 44C-14 68 -4 100 28 100Q62 100 73 56")
  '.'               => (0, "M0 98V100")
  ','               => (4, "M5 96L-1 112")
  ':'               => (0, "M0 34V36M0 88V90")
  ';'               => (4, "M5 34V36M5 90L-1 110")
  '·' or '•'        => (0, "M0 50V52")
  '!'               => (0, "M0 0V64M0 98V100")
  '?'               => (48, "M0 12Q8 0 24 0C54 0 56 32 33 45Q22 52 22 65M22 98V100")
  '¡'               => (0, "M0 0V2M0 36V100")
  '¿'               => (48, "M48 88Q40 100 24 100C-6 100 -8 68 15 55Q26 48 26 35M26 0V2")
  '\'' or '’'       => (2, "M4 0L-1 22")
  'ʻ' or '‘'        => (4, "M8 -3Q-2 8 1 22")
  '"' or '“' or '”' => (28, "M0 0V22M28 0V22")
  '-' or '–' or '—' => (32, "M0 54H32")
  '+'               => (50, "M0 52H50M25 27V77")
  '/'               => (36, "M36 0L0 100")
  '('               => (20, "M20 -4Q-16 50 20 104")
  ')'               => (20, "M0 -4Q36 50 0 104")
  '#'               => (70, "M24 4L12 96M58 4L46 96M2 32H70M0 68H68")
  '$'               => (54, "M51 16C8 -8 -20 36 27 49C76 62 48 110 1 83M27 -8V6M27 94V108")
  '£'               => (60, "M58 10Q51 0 38 0C4 0 18 44 18 62Q18 88 0 100H60M0 54H42")
  '€'               => (72, "M72 8Q64 0 51 0C0 0 0 100 51 100Q65 100 73 91M-2 36H48M-2 65H43")
  '¥'               => (64, "M0 0L32 48L64 0M32 48V100M6 50H58M6 79H58")
  '%'               => (112, "M19 0C-6 0 -6 46 19 46C44 46 44 0 19 0ZM93 54C68 54 68 100 93 100C118 100 118 54 93 54ZM82 0L30 100")
  '@'               => (112, "M76 44C66 18 33 28 33 54C33 82 72 82 76 44M78 30L76 62C75 84 112 82 112 46C112 -26 0 -22 0 52C0 100 46 118 82 105")
  '*'               => (56, "M28 28V-2M28 28L57 19M28 28L46 53M28 28L10 53M28 28L-1 19")
  '½'               => (124, "M0 8L17 -2V52M80 0L30 100M87 57C96 38 130 46 119 68Q113 78 88 102H124")
  '°'               => (40, "M20 0C-7 0 -7 40 20 40C47 40 47 0 20 0Z")
  else              => none
}

// How much closer a pair is set, where one of the two leans away from the other or overhangs it.
// An accent on an L stands where the next letter would tuck in.
pub table kerning(left: Char, has_accent: Bool, right: Char) -> Int {
  'L' or 'Ł'               | true | 'T' or 'V' or 'W' or 'Y' => 14
  'A' or 'L' or 'Ł'        | _    | 'T' or 'V' or 'Y'        => 28
  'A' or 'L' or 'Ł'        | _    | 'W'                      => 20
  'T' or 'V' or 'Y'        | _    | 'A' or 'Æ'               => 22
  'T' or 'Y'               | _    | 'J'                      => 24
  'F' or 'P' or 'V' or 'W' | _    | 'A' or 'Æ' or 'J'        => 14
  _                        | _    | _                        => 0
}

// An accent is drawn large and then shrunk by this much, which gives it a finer brush.
pub const accent_scale = 0.6

// The strokes for a combining mark, from the middle of the letter that it goes with.
pub table accent(mark: Char) -> Literal? {
  '\u{300}' => "M-15 -55L10 -42"
  '\u{301}' => "M-10 -42L15 -55"
  '\u{302}' => "M-25 -40L0 -57L25 -40"
  '\u{303}' => "M-32 -42C-13 -70 13 -27 32 -55"
  '\u{304}' => "M-28 -45H28"
  '\u{308}' => "M-23 -48V-43M23 -48V-43"
  '\u{30a}' => "M0 -58C-22 -58 -22 -27 0 -27C22 -27 22 -58 0 -58"
  '\u{30c}' => "M-25 -57L0 -40L25 -57"
  '\u{327}' => "M10 173Q27 195 -3 195"
  else      => none
}

// The same, for the marks that the brush only knows on certain letters.
pub table special_mark(letter: Char, mark: Char) -> Literal? {
  'A'        | '\u{328}' => "M52 170C20 190 44 200 66 191"
  'E'        | '\u{328}' => "M34 170C2 190 26 200 48 191"
  'G'        | '\u{306}' => "M-22 -57C-16 -32 26 -32 32 -57"
  'I' or 'Z' | '\u{307}' => "M0 -50V-45"
  'O' or 'U' | '\u{30b}' => "M-24 -38L-10 -57M16 -38L30 -57"
  _          | _         => none
}

pub fn hangs_below(mark: Char) -> Bool { mark is '\u{327}' | '\u{328}' }
