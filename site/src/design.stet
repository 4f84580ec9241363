// Everything that someone chooses about their sign. The rest is worked out from this.
import json { Json }
import ./coasts { Coast }
import ./lettering { Words }
import ./paints { Paints }
import ./pigs { Pig }
import ./reef { Reef }
import ./sizes { BoardSize, Border, Preset, Unit }
import ./wading { Tide }

pub data Design {
  words: Words,
  size: BoardSize,
  unit: Unit,
  border: Border,
  paints: Paints,
  reef: Reef,
  origin: Origin,
  tide: Tide,
  // The tide that each held pig is held at.
  holds: Map<Pig, Tide>,
}

// Where the design's reef came from. Its heights can't tell that, since a surprise is random. A
// molded reef is itself Mine. Any other is only being tried, and Mine is kept beside it.
pub type Origin = molded | tried(mine: Reef?)
pub Origin is Json

// A reef, and whether a stroke made it. The heights can't tell that, since a surprise is random.
pub data Seabed { reef: Reef, is_molded: Bool }

// What Undo keeps from just before a change to the reef.
pub data Checkpoint { seabed: Seabed, mine: Reef? }

// The tide is just too high for the piglet, so a small slide down wins her the sandbar.
pub fn Design.example() -> Design {
  Design {
    words: Words {
      above: "Mālō e lelei",
      name: "Salty Snout",
      below: "Fresh clams & cold coconuts",
    },
    size: Preset.shopfront.size(),
    unit: :cm,
    border: :bold,
    paints: :lagoon,
    reef: Coast.sandbar.reef(),
    origin: :tried(none),
    tide: 26,
    holds: Map(),
  }
}

// Holds a pig at the slider's tide, or lets it go if it's held.
pub fn Design.toggle_hold(edit self, pig: Pig) {
  claim if (old @holds).has(pig) { not @holds.has(pig) } else { @holds.get(pig) == @tide }

  // It never changes another pig's hold, or anything else in the design.
  claim every other: Pig { other == pig or @holds.get(other) == (old @holds).get(other) }
  claim identical(self, Design { ..old self, holds: @holds })

  if @holds.swap_remove(pig) is none { @holds[pig] = @tide }
}

pub fn Design.seabed(self) -> Seabed { Seabed { reef: @reef, is_molded: @origin is :molded } }

// The one molded reef that's kept, which may be on the sign now.
pub fn Design.mine(self) -> Reef? {
  match @origin {
    :molded => @reef
    :tried(mine) => mine
  }
}

pub fn Design.show(edit self, seabed: Seabed) {
  claim @seabed() == seabed
  claim if seabed.is_molded { @mine() == seabed.reef }

  // Trying another reef never loses the molded one, or changes anything else on the sign.
  claim if not seabed.is_molded { @mine() == old @mine() }
  claim identical(self, Design { ..old self, reef: @reef, origin: @origin })

  @origin = if seabed.is_molded { :molded } else { :tried(@mine()) }
  @reef = seabed.reef
}

pub fn Design.checkpoint(self) -> Checkpoint { Checkpoint { seabed: @seabed(), mine: @mine() } }

// Takes back one change. If that was a stroke, the reef that it pushed out is Mine again.
pub fn Design.go_back(edit self, before: Checkpoint) {
  claim @seabed() == before.seabed
  claim identical(self, Design { ..old self, reef: @reef, origin: @origin })

  was_first_stroke = @seabed().is_molded and not before.seabed.is_molded
  @show(before.seabed)
  if was_first_stroke and before.mine is not none { @origin = :tried(before.mine) }
}

// Undoing a change never loses the reef that was Mine before it. If there was none, a stroke stays.
pub proof fn undo_gives_mine_back(design: Design, change: Seabed) {
  claim if design.mine() is not none { undone(design, change).mine() == design.mine() }
  claim if design.mine() is none and change.is_molded {
    undone(design, change).mine() == change.reef
  }
}

spec fn undone(design: Design, change: Seabed) -> Design {
  var later = design
  later.show(change)
  later.go_back(design.checkpoint())
  later
}

// The rest of this file is about how a design is stored, and opens those from earlier pages.

pub Design is Json {
  is_saved = true
  version = 2

  fn upgrade(take old: DesignV1) -> Design {
    is_molded = old.is_molded else (not is_ready_made(old.reef))
    Design {
      words: old.words,
      size: old.chosen_size else old.board.size(),
      unit: old.unit,
      border: old.border,
      paints: old.paints,
      reef: old.reef,
      origin: if is_molded { :molded } else { :tried(old.set_aside) },
      tide: old.tide,
      holds: old.holds,
    }
  }
}

fn is_ready_made(reef: Reef) -> Bool { Coast.all.any(coast => coast.reef() == reef) }

// The first page stored only the fields that have no default here.
data DesignV1 {
  words: Words,
  board: Preset,
  paints: Paints,
  reef: Reef,
  tide: Tide,
  is_molded: Bool? = none,
  set_aside: Reef? = none,
  chosen_size: BoardSize? = none,
  unit: Unit = :cm,
  border: Border = :bold,
  holds: Map<Pig, Tide> = Map(),
}

pub DesignV1 is Json
