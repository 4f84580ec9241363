// Everything that someone chooses about their sign. The rest is worked out from this.
import json { Json }
import ./board { Board }
import ./coasts { Coast }
import ./lettering { Words }
import ./paints { Paints }
import ./reef { Reef }
import ./wading { Tide }

pub data Design { words: Words, board: Board, paints: Paints, reef: Reef, tide: Tide }
pub Design is Json

// The tide is just too high for the piglet, so a small slide down wins her the sandbar.
pub fn Design.example() -> Design {
  Design {
    words: Words {
      above: "Mālō e lelei",
      name: "Salty Snout",
      below: "Fresh clams & cold coconuts",
    },
    board: :shopfront,
    paints: :lagoon,
    reef: Coast.sandbar.reef(),
    tide: 26,
  }
}
