import ./grate { Circle, Rectangle }
import ./job_text { with_field, with_fields, without_field }

const bathroom: Str = embed "../examples/bathroom.json"

fn message_for(source: Str) -> Text {
  _ = read(source) catch e { return e.message }
  "accepted"
}

// Returns the message for the example with one field changed.
fn complaint(field: Str, value: Str) -> Text { message_for(with_field(bathroom, field, value)) }

fn quoted(name: Str) -> Text { "\"{name}\"" }

test "the example is read" {
  job = read(bathroom)
  expect (job.floor.width(), job.floor.length()) == (1500, 900)
  expect job.floor.heights[1][2] == 6.5
  expect job.doorway == Doorway { wall: :front, opening: (100, 800), max_height: 41 }
  expect job.drains[0].grate.value == :round(Circle { x: 750, y: 450, diameter: 110 })
  expect job.drains[2].grate.value == :channel(Rectangle { x: (150, 1350), y: (20, 90) })
}

test "measurements have to make a full table, from wall to wall" {
  expect complaint("floor.x[0]", "5") == `"floor.x": must begin with 0 and end at the opposite wall`
  expect complaint("floor.y", each("[]", "[0]"))
    == `"floor.y": must begin with 0 and end at the opposite wall`
  expect complaint("floor.x[1]", each("750", "800")) == `"floor.x": must be in increasing order`
  expect complaint("floor.y", "[0, 300, 900]") == `"floor": needs one row of heights for each y`
  expect message_for(without_field(bathroom, "floor.heights[1][2]"))
    == `"floor": needs one height in each row for each x`
}

test "numbers are refused outside their ranges, and never rounded" {
  expect complaint("floor.x[4]", "30001") == `"floor.x[4]": must be 0 to 30000`
  expect complaint("floor.heights[1][2]", "1000.1")
    == `"floor.heights[1][2]": must be -1000 to 1000`
  expect complaint("floor.heights[1][2]", "6.55")
    .starts_with(`"floor.heights[1][2]": must have at most 1 digit`)
  expect complaint("slope_percent", "0") == `"slope_percent": must be 0.01 to 100`
  expect complaint("mortar.min_thickness", "-1") == `"mortar.min_thickness": must be at least 0`
  expect complaint("mortar.liters_per_bag", "0") == `"mortar.liters_per_bag": must be at least 0.01`
  expect complaint("mortar.waste_percent", "-1") == `"mortar.waste_percent": must be 0 to 100`
  expect complaint("drains[0].diameter", "0") == `"drains[0].diameter": must be at least 1`
}

test "the doorway and the drains have to be in the room" {
  expect complaint("doorway.opening", "[100, 1500]") == "accepted"
  expect complaint("doorway.opening", "[100, 1501]")
    == "the doorway's opening goes past the end of its wall"
  expect complaint("doorway.opening", "[800, 100]")
    == `"doorway.opening": must go from a lower position to a higher`
  expect complaint("drains[1].x", "1445") == "accepted"
  expect complaint("drains[1].x", "1446") == `the drain "Old pipe" doesn't fit inside the floor`
}

test "names have to tell the drains apart, and be safe to print" {
  expect complaint("drains[1].name", `"Center"`) == `two drains are named "Center"`
  expect complaint("drains[1].name", `"center"`) == `two drains are named "center"`
  expect complaint("drains[1].name", `" "`) == `"drains[1].name": can't be blank`
  expect complaint("drains[1].name", `"\u001b[2J"`)
    == `"drains[1].name": can't have control characters`
}

test "a stray space, or an accent that's typed another way, doesn't make a name different" {
  stray = quoted(each("Center ", " Center", "Center\u{a0}"))
  expect complaint("drains[1].name", stray) == "two drains are named {stray}"

  accented = with_field(bathroom, "drains[0].name", quoted("Entr\u{e9}e"))
  expect message_for(with_field(accented, "drains[1].name", quoted("Entre\u{301}e")))
    == "two drains are named \"Entre\u{301}e\""
  expect read(with_field(accented, "drains[1].name", `"Entree"`)).drains[1].name == "Entree"
}

test "a job needs a drain" {
  expect complaint("drains", "[]") == `"drains": must list at least one drain`
}

test "a misspelled name or bad syntax is pointed out" {
  misspelled = with_field(without_field(bathroom, "mortar.waste_percent"), "mortar.waste", "10")
  expect message_for(misspelled).ends_with("Did you mean waste_percent?")
  expect complaint("drains[0].shape", `"square"`) == `"drains[0].shape": must be round or channel`
  expect message_for(bathroom.replace("[-5, -2, 1, 3, 8]", "[-5, -2, 1, 3 8]"))
    == "must be JSON, but has a syntax error at line 9, column 21"
}

fn with_max_slope(percent: Str) -> Text { with_field(bathroom, "max_slope_percent", percent) }

test "the greatest slope goes from the slope up to 100, even if no edge is level" {
  expect read(bathroom).max_slope_percent is none
  expect read(with_max_slope("2")).max_slope_percent == 2
  expect read(with_max_slope("100")).max_slope_percent == 100
  expect complaint("max_slope_percent", each("1.99", "0", "-4", "100.01"))
    == `"max_slope_percent": must be from slope_percent to 100`
  expect complaint("max_slope_percent", "4.125")
    .starts_with(`"max_slope_percent": must have at most 2 digits`)
  expect complaint("max_slope_percent", "1e30").starts_with(`"max_slope_percent": `)
}

test "a level edge needs a greatest slope" {
  field = each("drains[0].level_edge", "drains[3].level_edge")
  expect complaint(field, "false") == "accepted"
  expect complaint(field, "true") == `"max_slope_percent": is needed when a drain has a level edge`

  job = read(with_field(with_max_slope("4"), field, "true"))
  expect job.drains.count(drain => drain.level_edge) == 1
}

test "a grate can't touch a wall if its edge is level" {
  var level = with_max_slope("4")
  for at in 0..4 { level = with_field(level, "drains[{at}].level_edge", "true") }
  expect read(with_fields(level, [("drains[1].x", "1444"), ("drains[2].x[1]", "1499")])).drains.size
    == 4

  (field, value, name) =
    each(("drains[1].x", "1445", "Old pipe"), ("drains[2].x[1]", "1500", "Back channel"))
  expect message_for(with_field(level, field, value))
    == "the drain \"{name}\" has a level edge, so its grate can't touch a wall"
}

test "a drain of either shape may have a height" {
  expect read(bathroom).drains.all(drain => drain.height is none)

  at = each(1, 2)
  height: Level = each(-1000, 0, 27.5, 1000)
  job = read(with_field(bathroom, "drains[{at}].height", "{height}"))
  expect job.drains[at].height == height
  expect job.drains.count(drain => drain.height is none) == 3
}

test "a drain's height is refused outside its range, and never rounded" {
  expect complaint("drains[1].height", each("1000.1", "-1000.1"))
    == `"drains[1].height": must be -1000 to 1000`
  expect complaint("drains[1].height", "33.05")
    .starts_with(`"drains[1].height": must have at most 1 digit`)
  expect complaint("drains[1].height", each("1e30", "true", `"high"`))
    .starts_with(`"drains[1].height": `)
}
