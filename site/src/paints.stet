// The color schemes.
import json { Json }
import ./pigs { Pig }

pub table Paints | label: Str  | ocean: Literal | shallows: Literal | sand: Literal {
  lagoon         | "Lagoon"    | "#0a3350"      | "#2fc4c4"         | "#fbeecb"
  barkcloth      | "Barkcloth" | "#b98b55"      | "#f1dcae"         | "#fbf1d8"
  gold_leaf      | "Gold leaf" | "#0a1714"      | "#2c6b55"         | "#10261f"
  ice_cream      | "Ice cream" | "#8fd6d2"      | "#f0fff6"         | "#fff6e4"
}

pub Paints is Json

// Gold leaf's island is nearly black, to set off its letters. The close view has none, and there
// the sand has to stand out from the water.
pub fn Paints.close_sand(self) -> Literal {
  if self == :gold_leaf { "#a39068" } else { @sand }
}

pub data Trim {
  frame: Literal,
  letters: Literal,
  shade: Literal,
  small_letters: Literal,
  ink: Literal,
}

pub table trim(paints: Paints) -> Trim {
  :lagoon    => Trim { frame: "#c8372a", letters: "#dc3b2a", shade: "#0a3350", small_letters: "#0f5f74", ink: "#062236" }
  :barkcloth => Trim { frame: "#2e1a10", letters: "#2e1a10", shade: "#d39a55", small_letters: "#963415", ink: "#3d2212" }
  :gold_leaf => Trim { frame: "#5c1a1d", letters: "#f0c75e", shade: "#8c2a26", small_letters: "#f8ecc8", ink: "#030807" }
  :ice_cream => Trim { frame: "#f48fb1", letters: "#e5407a", shade: "#5b3047", small_letters: "#1d7a7c", ink: "#4a3a55" }
}

pub fn Paints.enamel(self, pig: Pig) -> Literal {
  tins: [Literal; 4] = match self {
    :lagoon => ["#f5533d", "#ffc83d", "#ff9cc6", "#ffffff"]
    :barkcloth => ["#2e1a10", "#a83a16", "#e08a1e", "#fffaf0"]
    :gold_leaf => ["#e5b545", "#f8ecc8", "#e0603f", "#8fd8b4"]
    :ice_cream => ["#f0508a", "#ffd23f", "#8a63d2", "#ff8a4c"]
  }

  tins[Int(pig)]
}

// White is lost on cream sand, and no one color stands out from both that and every shade of water.
pub fn Paints.outlines(self, pig: Pig) -> Bool { pig == :runt and self is :lagoon | :barkcloth }
