// The tools that shape the seabed.
import ./reef { Cell, Reef, Spot }

pub table Tool | label: Str {
  heap         | "Heap sand"
  dig          | "Dig"
  smooth       | "Smooth"
}

pub const tool_radius = 3200

// One dab moves the sand at its center by this much, and a drag makes a dab this often.
const dab_height = 60
const dab_spacing = 600.0

pub fn Tool.dab(self, reef: Reef, center: Spot) -> Reef {
  Reef.shaped(cell => {
    height = reef.height(cell)
    distance = center.distance_to_repeat(cell.center()) / F64(tool_radius)
    if distance >= 1.0 { return height }
    change = match self {
      :heap => dab_height
      :dig => -dab_height
      :smooth => height_around(reef, cell) - height
    }

    height + (F64(change) * (1.0 - distance * distance).powi(2)).round().to_int_clamped()
  })
}

fn height_around(reef: Reef, cell: Cell) -> Int {
  var total = 0
  for row in cell.row - 1..=cell.row + 1 {
    for column in cell.column - 1..=cell.column + 1 { total += reef.height(Cell { column, row }) }
  }

  total / 9
}

// A drag that's under way, with the reef as it would be if the drag ended now.
pub type Stroke { tool: Tool, last_dab: Spot, pub readonly reef: Reef }

pub fn Stroke.new(tool: Tool, reef: Reef, start: Spot) -> Stroke {
  Stroke { tool, last_dab: start, reef: tool.dab(reef, start) }
}

// The dabs are evenly spaced, so a quick drag leaves no gaps.
pub fn Stroke.move_to(edit self, spot: Spot) {
  while @last_dab.distance_to(spot) >= dab_spacing {
    @last_dab = @last_dab.toward(spot, dab_spacing / @last_dab.distance_to(spot))
    @dab_again()
  }
}

pub fn Stroke.dab_again(edit self) { @reef = @tool.dab(@reef, @last_dab) }
