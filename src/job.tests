import ./drain { Circle, Rectangle }

const bathroom: Str = embed "../examples/bathroom.json"

// Returns the message for the example with one piece of its text replaced.
fn complaint(from: Str, to: Str) -> Text {
  _ = read(bathroom.replace(from, to)) catch e { return e.message }
  "accepted"
}

test "the example is read" {
  job = read(bathroom)
  expect (job.floor.width(), job.floor.length()) == (1500, 900)
  expect job.floor.heights[1][2] == 6.5
  expect job.doorway == Doorway { wall: :front, opening: (100, 800), max_height: 41 }
  expect job.drains[0].grate.value == :round(Circle { x: 750, y: 450, diameter: 110 })
  expect job.drains[2].grate.value == :channel(Rectangle { x: (150, 1350), y: (20, 90) })
}

test "measurements have to make a full table, from wall to wall" {
  expect complaint("[0, 375", "[5, 375")
    == `"floor.x": must begin with 0 and end at the opposite wall`
  expect complaint("[0, 300, 600, 900]", each("[]", "[0]"))
    == `"floor.y": must begin with 0 and end at the opposite wall`
  expect complaint("375", each("750", "800")) == `"floor.x": must be in increasing order`
  expect complaint("600, ", "") == `"floor": needs one row of heights for each y`
  expect complaint("6.5, ", "") == `"floor": needs one height in each row for each x`
}

test "numbers are refused outside their ranges, and never rounded" {
  expect complaint("1500]", "30001]") == `"floor.x[4]": must be 0 to 30000`
  expect complaint("6.5", "1000.1") == `"floor.heights[1][2]": must be -1000 to 1000`
  expect complaint("6.5", "6.55").starts_with(`"floor.heights[1][2]": must have at most 1 digit`)
  expect complaint(": 2,", ": 0,") == `"slope_percent": must be 0.01 to 100`
  expect complaint(": 20,", ": -1,") == `"mortar.min_thickness": must be at least 0`
  expect complaint("12.5", "0") == `"mortar.liters_per_bag": must be at least 0.01`
  expect complaint(": 10}", ": -1}") == `"mortar.waste_percent": must be 0 to 100`
  expect complaint(": 110", ": 0") == `"drains[0].diameter": must be at least 1`
}

test "the doorway and the drains have to be in the room" {
  expect complaint("[100, 800]", "[100, 1500]") == "accepted"
  expect complaint("[100, 800]", "[100, 1501]")
    == "the doorway's opening goes past the end of its wall"
  expect complaint("[100, 800]", "[800, 100]")
    == `"doorway.opening": must go from a lower position to a higher`
  expect complaint("1200", "1445") == "accepted"
  expect complaint("1200", "1446") == `the drain "Old pipe" doesn't fit inside the floor`
}

test "names have to tell the drains apart, and be safe to print" {
  expect complaint("Old pipe", "Center") == `two drains are named "Center"`
  expect complaint("Old pipe", "center") == `two drains are named "center"`
  expect complaint("Old pipe", " ") == `"drains[1].name": can't be blank`
  expect complaint("Old pipe", `\u001b[2J`) == `"drains[1].name": can't have control characters`
}

test "a stray space, or an accent that's typed another way, doesn't make a name different" {
  stray = each("Center ", " Center", "Center\u{a0}")
  expect complaint("Old pipe", stray) == "two drains are named \"{stray}\""

  accented = bathroom.replace("Center", "Entr\u{e9}e").replace("Old pipe", "Entre\u{301}e")
  expect read(accented) fails InvalidJob { message: "two drains are named \"Entre\u{301}e\"" }
  expect read(accented.replace("\u{301}", "")).drains[1].name == "Entree"
}

test "a job needs a drain" {
  (room, _) = bathroom.cut_text(`"drains"`)
  expect read(room + `"drains": []}`) fails InvalidJob {
    message: `"drains": must list at least one drain`,
  }
}

test "a misspelled name or bad syntax is pointed out" {
  expect complaint("waste_percent", "waste").ends_with("Did you mean waste_percent?")
  expect complaint("round", "square") == `"drains[0].shape": must be round or channel`
  expect complaint("3, 8]", "3 8]") == "must be JSON, but has a syntax error at line 9, column 21"
}

fn with_max_slope(percent: Str) -> Text {
  bathroom.replace(`"mortar"`, "\"max_slope_percent\": {percent}, \"mortar\"")
}

test "the greatest slope goes from the slope up to 100, even if no edge is level" {
  expect read(bathroom).max_slope_percent is none
  expect read(with_max_slope("2")).max_slope_percent == 2
  expect read(with_max_slope("100")).max_slope_percent == 100
  expect read(with_max_slope(each("1.99", "0", "-4", "100.01"))) fails InvalidJob {
    message: `"max_slope_percent": must be from slope_percent to 100`,
  }

  expect complaint(": 2,", `: 2, "max_slope_percent": 4.125,`)
    .starts_with(`"max_slope_percent": must have at most 2 digits`)
  expect complaint(": 2,", `: 2, "max_slope_percent": 1e30,`).starts_with(`"max_slope_percent": `)
}

test "a level edge needs a greatest slope" {
  name = each(`"Center",`, `"Left channel",`)
  expect complaint(name, name + `"level_edge": false,`) == "accepted"
  expect complaint(name, name + `"level_edge": true,`)
    == `"max_slope_percent": is needed when a drain has a level edge`

  job = read(with_max_slope("4").replace(name, name + `"level_edge": true,`))
  expect job.drains.count(drain => drain.level_edge) == 1
}

test "a grate can't touch a wall if its edge is level" {
  level = with_max_slope("4").replace(`"shape"`, `"level_edge": true, "shape"`)
  expect read(level.replace("1200", "1444").replace("1350", "1499")).drains.size == 4

  (from, to, name) = each(("1200", "1445", "Old pipe"), ("1350", "1500", "Back channel"))
  expect read(level.replace(from, to)) fails InvalidJob {
    message: "the drain \"{name}\" has a level edge, so its grate can't touch a wall",
  }
}

fn with_height(name: Str, height: Str) -> Text { "\"{name}\", \"height\": {height}" }

test "a drain of either shape may have a height" {
  expect read(bathroom).drains.all(drain => drain.height is none)

  (at, name) = each((1, "Old pipe"), (2, "Back channel"))
  height: Level = each(-1000, 0, 27.5, 1000)
  job = read(bathroom.replace("\"{name}\"", with_height(name, "{height}")))
  expect job.drains[at].height == height
  expect job.drains.count(drain => drain.height is none) == 3
}

test "a drain's height is refused outside its range, and never rounded" {
  expect complaint(`"Old pipe"`, with_height("Old pipe", each("1000.1", "-1000.1")))
    == `"drains[1].height": must be -1000 to 1000`
  expect complaint(`"Old pipe"`, with_height("Old pipe", "33.05"))
    .starts_with(`"drains[1].height": must have at most 1 digit`)
  expect complaint(`"Old pipe"`, with_height("Old pipe", each("1e30", "true", `"high"`)))
    .starts_with(`"drains[1].height": `)
}
