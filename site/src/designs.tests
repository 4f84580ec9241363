// Designs for the tests.
import json
import ./design { Design }
import ./reef { Reef }
import ./sizes { BoardSize, Border }

pub fn example_on(size: BoardSize, border: Border) -> Design {
  Design { ..Design.example(), size, border }
}

// A design as the first page stored it. `later_fields` has any that a later page added, as JSON.
pub fn older_text(board: Str, reef: Reef, later_fields: [Str] = []) -> Text {
  `{"words":{"above":"A","name":"Oink","below":"B"},"paints":"barkcloth","tide":33,`
    + "\"board\":\"{board}\",\"reef\":{json.encode(reef)}"
    + later_fields.map(field => ",{field}").join("")
    + "}"
}
