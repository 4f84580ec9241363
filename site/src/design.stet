// Everything that someone chooses about their sign. The rest is worked out from this.
import json { Json }
import ./coasts { Coast }
import ./lettering { Words }
import ./paints { Paints }
import ./pigs { Pig }
import ./reef { Reef }
import ./sizes { BoardSize, Border, Preset, Unit }
import ./wading { Tide }

pub data Design {
  words: Words,
  // All that an older design says of its size. It counts only until a size is chosen.
  board: Preset,
  paints: Paints,
  reef: Reef,
  tide: Tide,
  // Whether a stroke made the reef. Older designs don't say.
  is_molded: Bool? = none,
  // The reef that Mine brings back, while one that isn't molded is on the sign.
  set_aside: Reef? = none,
  chosen_size: BoardSize? = none,
  unit: Unit = :cm,
  border: Border = :bold,
  // The tide that each held pig is held at.
  holds: Map<Pig, Tide> = Map(),
}

pub Design is Json

// A reef, and whether a stroke made it. The heights can't tell that, since a surprise is random.
pub data Seabed { reef: Reef, is_molded: Bool }

// What Undo keeps from just before a change to the reef.
pub data Checkpoint { seabed: Seabed, mine: Reef? }

// The tide is just too high for the piglet, so a small slide down wins her the sandbar.
pub fn Design.example() -> Design {
  Design {
    words: Words {
      above: "Mālō e lelei",
      name: "Salty Snout",
      below: "Fresh clams & cold coconuts",
    },
    board: :shopfront,
    paints: :lagoon,
    reef: Coast.sandbar.reef(),
    tide: 26,
  }
}

pub fn Design.size(self) -> BoardSize { @chosen_size else @board.size() }

// Holds a pig at the slider's tide, or lets it go if it's held.
pub fn Design.toggle_hold(edit self, pig: Pig) {
  claim if (old @holds).has(pig) { not @holds.has(pig) } else { @holds.get(pig) == @tide }

  // It never changes another pig's hold, or anything else in the design.
  claim every other: Pig { other == pig or @holds.get(other) == (old @holds).get(other) }
  claim identical(self, Design { ..old self, holds: @holds })

  if @holds.swap_remove(pig) is none { @holds[pig] = @tide }
}

pub fn Design.seabed(self) -> Seabed {
  Seabed { reef: @reef, is_molded: @is_molded else (not is_ready_made(@reef)) }
}

fn is_ready_made(reef: Reef) -> Bool { Coast.all.any(coast => coast.reef() == reef) }

// The one molded reef that's kept, which may be on the sign now.
pub fn Design.mine(self) -> Reef? {
  if @seabed().is_molded { @reef } else { @set_aside }
}

pub fn Design.show(edit self, seabed: Seabed) {
  claim @seabed() == seabed
  claim if seabed.is_molded { @mine() == seabed.reef }

  // Trying another reef never loses the molded one, or changes anything else on the sign.
  claim if not seabed.is_molded { @mine() == old @mine() }
  claim (@words, @board, @paints, @tide) == old (@words, @board, @paints, @tide)
  claim (@chosen_size, @unit, @border, @holds) == old (@chosen_size, @unit, @border, @holds)

  @set_aside = if seabed.is_molded { none } else { @mine() }
  @reef = seabed.reef
  @is_molded = seabed.is_molded
}

pub fn Design.checkpoint(self) -> Checkpoint { Checkpoint { seabed: @seabed(), mine: @mine() } }

// Takes back one change. If that was a stroke, the reef that it pushed out is Mine again.
pub fn Design.go_back(edit self, before: Checkpoint) {
  claim @seabed() == before.seabed
  claim (@words, @board, @paints, @tide) == old (@words, @board, @paints, @tide)
  claim (@chosen_size, @unit, @border, @holds) == old (@chosen_size, @unit, @border, @holds)

  was_first_stroke = @seabed().is_molded and not before.seabed.is_molded
  @show(before.seabed)
  if was_first_stroke and before.mine is not none { @set_aside = before.mine }
}

// Undoing a change never loses the reef that was Mine before it. If there was none, a stroke stays.
pub proof fn undo_gives_mine_back(design: Design, change: Seabed) {
  claim if design.mine() is not none { undone(design, change).mine() == design.mine() }
  claim if design.mine() is none and change.is_molded {
    undone(design, change).mine() == change.reef
  }
}

spec fn undone(design: Design, change: Seabed) -> Design {
  var later = design
  later.show(change)
  later.go_back(design.checkpoint())
  later
}
