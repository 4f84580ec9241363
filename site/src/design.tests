import json
import ./designs { older_text }
import ./rough

test "a design reads back as it was stored, whatever is Mine" {
  origin = each(Origin.molded, :tried(none), :tried(rough.molded(3)))
  var design = Design { ..Design.example(), size: Preset.tall.size(), origin }
  design.toggle_hold(:runt)
  expect json.decode<Design>(json.encode(design)) == design
}

test "nothing in an older design is lost" {
  older = older_text("plank", Coast.spit.reef(), later_fields: [
    "\"is_molded\":false,\"set_aside\":{json.encode(rough.molded(3))}",
    `"chosen_size":{"width":3000000,"height":600000},"unit":"inches","border":"fine"`,
    `"holds":[["runt",40]]`,
  ])

  expect json.decode<Design>(older) == Design {
    words: Words { above: "A", name: "Oink", below: "B" },
    size: BoardSize { width: 3_000_000, height: 600_000 },
    unit: :inches,
    border: :fine,
    paints: :barkcloth,
    reef: Coast.spit.reef(),
    origin: :tried(rough.molded(3)),
    tide: 33,
    holds: Map.of([Pig.runt], pig => (pig, 40)),
  }
}
