// Everything that someone chooses about their sign. The rest is worked out from this.
import json { Json }
import ./coasts { Coast }
import ./paints { Paints }
import ./pigs { Pig }
import ./reef { Reef }
import ./sizes { BoardSize, Border, Preset, Unit }
import ./wading { Tide }
import ./words { Words }

pub data Design {
  words: Words,
  size: BoardSize,
  unit: Unit,
  border: Border,
  paints: Paints,
  reef: Reef,
  origin: Origin,
  tide: Tide,
  // The tide that each held pig is held at.
  holds: Map<Pig, Tide>,
}

// Where the design's reef came from. Its heights can't tell that, since a surprise is random. A
// molded reef is itself Mine. Any other is only being tried, and Mine is kept beside it.
pub type Origin = molded | tried(mine: Reef?)
pub Origin is Json

// The tide is just too high for the piglet, so a small slide down wins her the sandbar.
pub fn Design.example() -> Design {
  Design {
    words: Words {
      above: "Mālō e lelei",
      name: "Salty Snout",
      below: "Fresh clams & cold coconuts",
    },
    size: Preset.shopfront.size(),
    unit: :cm,
    border: :bold,
    paints: :lagoon,
    reef: Coast.sandbar.reef(),
    origin: :tried(none),
    tide: 26,
    holds: Map(),
  }
}

// Holds a pig at the slider's tide, or lets it go if it's held.
pub fn Design.toggle_hold(edit self, pig: Pig) {
  claim if (old @holds).has(pig) { not @holds.has(pig) } else { @holds.get(pig) == @tide }

  // It never changes another pig's hold, or anything else in the design.
  claim every other: Pig { other == pig or @holds.get(other) == (old @holds).get(other) }
  claim identical(self, Design { ..old self, holds: @holds })

  if @holds.swap_remove(pig) is none { @holds[pig] = @tide }
}

pub fn Design.is_molded(self) -> Bool { @origin is :molded }

// The one molded reef that's kept, which may be on the sign now.
pub fn Design.mine(self) -> Reef? {
  match @origin {
    :molded => @reef
    :tried(mine) => mine
  }
}

pub fn Design.show(edit self, reef: Reef, is_molded: Bool) {
  claim @reef == reef and @is_molded() == is_molded
  claim if is_molded { @mine() == reef }

  // Trying another reef never loses the molded one, or changes anything else on the sign.
  claim if not is_molded { @mine() == old @mine() }
  claim identical(self, Design { ..old self, reef: @reef, origin: @origin })

  @origin = if is_molded { :molded } else { :tried(@mine()) }
  @reef = reef
}

// Takes back one change to the reef. `before` is the design as it was just before that change.
pub fn Design.go_back(edit self, before: Design) {
  claim @reef == before.reef and @is_molded() == before.is_molded()
  claim identical(self, Design { ..old self, reef: @reef, origin: @origin })

  // A change that showed a molded reef made that one Mine, so the earlier Mine comes back, if there
  // was one. Any other change left Mine alone.
  mine = if @is_molded() { before.mine() else @reef } else { @mine() }
  @origin = if before.is_molded() { :molded } else { :tried(mine) }
  @reef = before.reef
}

// Undoing a change never loses the reef that was Mine before it. If there was none, a stroke stays.
pub proof fn undo_gives_mine_back(design: Design, reef: Reef, is_molded: Bool) {
  claim if design.mine() is not none { undone(design, reef, is_molded).mine() == design.mine() }
  claim if design.mine() is none and is_molded { undone(design, reef, is_molded).mine() == reef }
}

spec fn undone(design: Design, reef: Reef, is_molded: Bool) -> Design {
  var later = design
  later.show(reef, is_molded)
  later.go_back(design)
  later
}

// The rest of this file is about how a design is stored, and opens those from earlier pages.

pub Design is Json {
  is_saved = true
  version = 2

  fn upgrade(take old: DesignV1) -> Design {
    is_molded = old.is_molded else (not is_ready_made(old.reef))
    Design {
      words: old.words,
      size: old.chosen_size else old.board.size(),
      unit: old.unit,
      border: old.border,
      paints: old.paints,
      reef: old.reef,
      origin: if is_molded { :molded } else { :tried(old.set_aside) },
      tide: old.tide,
      holds: old.holds,
    }
  }
}

fn is_ready_made(reef: Reef) -> Bool { Coast.all.any(coast => coast.reef() == reef) }

// The first page stored only the fields that have no default here.
data DesignV1 {
  words: Words,
  board: Preset,
  paints: Paints,
  reef: Reef,
  tide: Tide,
  is_molded: Bool? = none,
  set_aside: Reef? = none,
  chosen_size: BoardSize? = none,
  unit: Unit = :cm,
  border: Border = :bold,
  holds: Map<Pig, Tide> = Map(),
}

pub DesignV1 is Json
