import ./sample_files {
  full_quay, low_tide, quay, quay_with_factor, quay_with_full_case, with_cases,
}
import ./samples { dry_sand_wall, sand }
import ./wall { CaseWater, Layer, ListedCase, Water }

// What `parse` says is wrong with a file, or "accepted".
fn complaint_about_file(file: Str) -> Text {
  _ = parse(file) catch e { return e.message }
  "accepted"
}

// Returns the complaint about the example, once a piece of it has been replaced.
fn complaint_after_replacing(piece: Str, replacement: Str) -> Text {
  expect quay.contains(piece)
  complaint_about_file(quay.replace(piece, replacement))
}

test "the example is read, with its defaults" {
  wall = parse(quay)
  expect wall.soil_depth() == 20
  expect wall.layers[0].cohesion == 0.0
  expect wall.layers[1].weight_when_wet() == 19.0
  expect wall.water?.unit_weight == 9.81
  expect wall.least_pressure_gradient == 5.0 and wall.least_embedment == 1
  expect wall.embedment_factor == 1
}

test "a misspelled, missing or repeated name is refused" {
  expect complaint_after_replacing(`"cohesion"`, `"cohesoin"`)
    == `"layers[1]": line 5: cohesoin isn't allowed here. Did you mean cohesion?`
  expect complaint_after_replacing(`"width"`, `"wdith"`)
    == `"loads[1]": line 11: wdith isn't allowed here. Did you mean width?`
  expect complaint_after_replacing(`"pressure": 10`, `"pressure": 10, "width": 2`)
    == `"loads[0]": line 10: the name at column 41 isn't allowed here`
  expect complaint_after_replacing(`"water"`, `"Water"`)
    == `line 8: Water isn't allowed here. Did you mean water?`
  expect complaint_after_replacing(`, "front": 3.0`, "") == `"water.front": is needed`
  expect complaint_after_replacing(`"passive_factor": 1.5,`, "") == `"passive_factor": is needed`
  expect complaint_after_replacing(`"cohesion": 5`, `"cohesion": 5, "cohesion": 50`)
    == `"layers[1].cohesion": appears twice`
}

test "a number out of range is refused" {
  expect complaint_after_replacing(`"length_increment": 0.5`, `"length_increment": 0`)
    == `"length_increment": must be more than 0 and at most 1000 m`
  expect complaint_after_replacing(`"bottom": 20`, `"bottom": 1000.001`)
    == `"layers[2].bottom": must be more than 0 and at most 1000 m`
  expect complaint_after_replacing(`"bottom": 5.4`, `"bottom": 5.4001`)
    == `"layers[1].bottom": must have at most 3 digits after the point`
  expect complaint_after_replacing(`"friction_angle": 36`, `"friction_angle": 90`)
    == `"layers[2].friction_angle": must be at least 0 and under 90 degrees`
  expect complaint_after_replacing(`"cohesion": 5`, `"cohesion": -5`)
    == `"layers[1].cohesion": can't be negative`
  expect complaint_after_replacing(`"cohesion": 5`, `"cohesion": 1e999`)
    == `"layers[1].cohesion": is out of range`
  expect complaint_after_replacing(`"passive_factor": 1.5`, `"passive_factor": 0.9`)
    == `"passive_factor": must be at least 1`
  expect complaint_after_replacing(`"behind": 2.0`, `"behind": -1`)
    == `"water.behind": must be from 0 to 1000 m`
}

test "parts that contradict each other are refused" {
  expect complaint_after_replacing(`"bottom": 5.4`, `"bottom": 2.5`)
    == `"layers": each layer's bottom must be deeper than the one before`
  expect complaint_after_replacing("1.5, 2.0]", "7]")
    == `every anchor depth must be less than the excavation depth`
  expect complaint_after_replacing("[0.5, 1.0, 1.5, 2.0]", "[]")
    == `"anchor_depths": needs at least one depth`
  expect complaint_after_replacing("Heavy", "Light")
    == `"sections": two sections have the same name`
  expect complaint_after_replacing("Heavy", `He\u001bavy`)
    == `"sections[2].name": can't be blank or hold control characters`
}

fn light_fill() -> Text {
  quay.replace(`18, "saturated_unit_weight": 20`, `4, "saturated_unit_weight": 4`)
}

test "soil that's lighter than water is refused only where it's wet" {
  expect parse(light_fill()) fails InvalidWall {
    message: `layer "Fill" is under water, and is lighter than water`,
  }

  expect parse(light_fill().replace(`"behind": 2.0`, `"behind": 2.5`)).layers.size == 3
}

test "light soil is refused if it's wet only in front, unless it's been dug out there" {
  flooded = quay.replace(`"behind": 2.0, "front": 3.0`, `"behind": 20, "front": 0`)
  fill = `"unit_weight": 18, "saturated_unit_weight": 20`
  dense_sand = `"unit_weight": 19, "saturated_unit_weight": 21`
  expect flooded.contains(fill) and flooded.contains(dense_sand)

  expect parse(flooded.replace(fill, `"unit_weight": 4, "saturated_unit_weight": 4`)) succeeds
  expect parse(
    flooded.replace(dense_sand, `"unit_weight": 4, "saturated_unit_weight": 9.81`)
  ) succeeds
  expect parse(
    flooded.replace(dense_sand, `"unit_weight": 4, "saturated_unit_weight": 9.8`)
  ) fails InvalidWall { message: `layer "Dense sand" is under water, and is lighter than water` }
}

test "a buoyant weight that's given as the saturated one is refused" {
  expect complaint_after_replacing(`"saturated_unit_weight": 21`, `"saturated_unit_weight": 11.2`)
    == `layer "Dense sand" has a saturated_unit_weight that's less than its unit_weight`
}

test "a layer is refused by name just if it's lighter when wet, wherever it and the water are" {
  var layers: List<Layer> = [sand(2), sand(10), sand(20)]
  at = each(0..layers.size)
  (dry, wet) = (each(12.0, 18.0, 18.001), each(10.2, 12.0, 17.999, 18.0, 18.001, 22.0))
  layers[at] = Layer { ..layers[at], name: "Odd", unit_weight: dry, saturated_unit_weight: wet }

  var described = Wall { ..dry_sand_wall(), layers }
  if each(false, true) {
    described.water = Water { behind: each(0, 5, 30), front: each(0, 30) }
  }

  file = json.encode(described)
  if wet >= dry {
    expect parse(file).layers == layers
  } else {
    expect parse(file) fails InvalidWall {
      message: `layer "Odd" has a saturated_unit_weight that's less than its unit_weight`,
    }
  }
}

test "a light layer with no saturated weight is refused just where it's wet, in any case" {
  var layers: List<Layer> = [sand(2), sand(6), sand(10), sand(20)]
  (at, weight) = (each(0..layers.size), each(8.0, 10.0, 13.999, 14.0))
  layers[at] = Layer { ..layers[at], name: "Odd", unit_weight: weight, saturated_unit_weight: none }
  water = Water { behind: each(0, 2, 9.999, 20), front: each(0, 10, 20) }
  (dry, bottom) = (Wall { ..dry_sand_wall(), layers }, layers[at].bottom)
  flood = ListedCase {
    name: "Flood",
    water: CaseWater { behind: water.behind, front: water.front },
  }

  (described, prefix) =
    each((Wall { ..dry, water }, ""), (Wall { ..dry, cases: [flood] }, `case "Flood": `))

  message = complaint_about_file(json.encode(described))
  if weight < 14.0 and (bottom > water.behind or (bottom > water.front and bottom > 6)) {
    expect message.starts_with("{prefix}layer \"Odd\" is under water")
    expect message.contains("must be total") and message.contains("saturated_unit_weight given")
  } else {
    expect message == "accepted"
  }
}

test "the optional names are read" {
  wall = parse(full_quay())
  expect wall.layers[2].ka == 0.25 and wall.layers[2].kp == 4.5
  expect wall.water?.unit_weight == 10.1
  expect wall.least_pressure_gradient == 6.5 and wall.least_embedment == 1.25
  expect wall.embedment_factor == 1.15
  expect wall.loads[2] is :line(line) and line.force == 15.0 and line.distance == 4.0
}

// Where each `mark` is in the text.
fn positions(text: Str, mark: u8) -> List<Int> {
  List.filled_by(text.size, at => at).filter(at => text[at] == mark)
}

fn name_before(text: Str, colon: Int) -> Text {
  text[..colon - 1].cut_last('"').1 else panic("there's no name")
}

// The value that follows a colon.
fn value_after(text: Str, colon: Int) -> Text {
  rest = text[colon + 1..]
  var nesting = 0
  for at, byte in rest.bytes {
    match byte {
      ',' | '}' if nesting == 0 => return rest[..at]
      '[' | '{' => nesting += 1
      ']' | '}' => nesting -= 1
      else => {}
    }
  }

  panic("the value has no end")
}

test "a stray name is refused in every object" {
  file = quay_with_full_case()
  at = each(positions(file, '{'))
  expect parse("{file[..at + 1]}\"note\": 1, {file[at + 1..]}") fails InvalidWall { .. }
}

test "every name is refused if it's misspelled" {
  file = quay_with_full_case()
  colon = each(positions(file, ':'))
  expect parse("{file[..colon - 1]}x{file[colon - 1..]}") fails InvalidWall { .. }
}

test "every name is refused if it's null" {
  file = quay_with_full_case()
  accepted = positions(file, ':').filter(colon => {
    rest = file[colon + 1 + value_after(file, colon).size..]
    _ = parse("{file[..colon]}: null{rest}") catch e {
      expect not e.message.contains("must be JSON")
      return false
    }

    true
  })

  expect accepted.map(colon => name_before(file, colon)) == []
}

test "every named number is refused if it's repeated, negative, endless or not a number" {
  file = quay_with_full_case()
  colon = each(positions(file, ':').filter(at => file[at + 2].is_digit()))
  (name, value) = (name_before(file, colon), value_after(file, colon))
  wrong = each("{value}, \"{name}\":{value}", "-0.001", "1e999", `"NaN"`, `"2 m"`, "true", "[1]")
  expect parse("{file[..colon + 1]}{wrong}{file[colon + 1 + value.size..]}") fails InvalidWall {
    ..,
  }
}

test "a number that's just out of range is refused" {
  (field, wrong) = each(
    (`"ka": 0.25`, "0"),
    (`"ka": 0.25`, "1.001"),
    (`"kp": 4.5`, "0.999"),
    (`"unit_weight": 18`, "0"),
    (`"unit_weight": 10.1`, "0"),
    (`"bottom": 2.5`, "0"),
    (`"least_embedment": 1.25`, "1000.001"),
    (`"least_embedment": 1.25`, "1.0001"),
    (`"width": 2`, "0"),
    (`"mass": 76`, "0"),
    (`"modulus": 600`, "0"),
    (`"allowable_stress": 160`, "0"),
  )

  expect parse(full_quay().replace(field, "{field.cut(':').0}: {wrong}")) fails InvalidWall { .. }
}

// The complaint about the file with a case, once the number after a colon has been multiplied.
fn complaint_when_scaled(colon: Int, scale: F64) -> Text {
  file = quay_with_full_case()
  value = value_after(file, colon)
  number = value.trim().to_float() else panic("it isn't a number")
  complaint_about_file(
    "{file[..colon + 1]}{(number * scale).to_fixed(3)}{file[colon + 1 + value.size..]}"
  )
}

test "every modulus, stress and weight of water is refused in other units, and told the right one" {
  // The scales give mm³/m; psi, kPa and Pa; and t/m³, lb/ft³, kg/m³ and N/m³.
  (start, count, unit, scale) = each(
    (`"modulus":`, 3, "cm3/m", 1000.0),
    (`"allowable_stress":`, 3, "MPa", each(145.0, 1e3, 1e6)),
    (`"unit_weight": 10.`, 2, "kN/m3", each(0.102, 6.37, 102.0, 1e3)),
  )

  (file, name) = (quay_with_full_case(), start.cut(':').0)
  colons =
    positions(file, ':').filter(at => at >= name.size and file[at - name.size..].starts_with(start))
  expect colons.size == count
  for colon in colons {
    expect complaint_when_scaled(colon, 1.0) == "accepted"
    message = complaint_when_scaled(colon, scale)
    expect message.contains(name_before(file, colon)) and message.contains(unit)
  }
}

test "a modulus, a stress or a weight of water may be right at its limit, but not past it" {
  (field, limit, past) = each(
    (`"modulus": 600`, "38000", "38000.001"),
    (`"mass": 76`, "1.2", "1.199"),
    (`"allowable_stress": 160`, "1000", "1000.001"),
    (each(`"unit_weight": 10.1`, `"unit_weight": 10.2`), "9", "8.999"),
    (each(`"unit_weight": 10.1`, `"unit_weight": 10.2`), "13", "13.001"),
  )

  (file, name) = (quay_with_full_case(), field.cut(':').0)
  expect parse(file.replace(field, "{name}: {limit}")) succeeds
  expect parse(file.replace(field, "{name}: {past}")) fails InvalidWall { .. }
}

fn complaint_about_factor(factor: Str) -> Text { complaint_about_file(quay_with_factor(factor)) }

test "an embedment factor is from 1 to 3, in thousandths, and anything else is refused by name" {
  for factor in ["1", "1.001", "2.999", "3"] { expect complaint_about_factor(factor) == "accepted" }
  for factor in ["0.999", "3.001", "0", "-1.2", "20"] {
    expect complaint_about_factor(factor) == `"embedment_factor": must be from 1 to 3`
  }

  for factor in ["1.0001", "1e999", "null", "true", `"20%"`, "[1.2]"] {
    expect complaint_about_factor(factor).starts_with(`"embedment_factor": `)
  }
}

test "water that's null is refused, and not taken to be dry" {
  expect complaint_after_replacing(`{"behind": 2.0, "front": 3.0}`, "null") == `"water": is null`
}

// Returns the complaint about a file, once these cases have been added to it.
fn complaint_about_cases(cases: Str, file: Str = quay) -> Text {
  complaint_about_file(with_cases(file, cases))
}

test "a case can't replace what the cases share, or give half of the water" {
  (name, value) = each(
    ("anchor_depths", "[1]"),
    ("length_increment", "0.1"),
    ("sections", `[{"name": "S", "mass": 1, "modulus": 1, "allowable_stress": 1}]`),
    ("cases", "[]"),
  )

  expect complaint_about_cases("\{\"name\": \"A\", \"{name}\": {value}}")
    == "\"cases[0].{name}\": line 21: the name at column 27 isn't allowed here"
  expect complaint_about_cases(`{"name": "A", "water": {"front": 4}}`)
    == `"cases[0].water.behind": is needed`
}

test "a case has the same limits on its embedment factor as Main" {
  for factor in ["0.999", "3.001"] {
    expect complaint_about_cases("\{\"name\": \"A\", \"embedment_factor\": {factor}}")
      == `"cases[0].embedment_factor": must be from 1 to 3`
  }
}

test "an embedment factor in quotes is refused, as a passive factor is" {
  expect complaint_about_factor(`"1.2"`) == `"embedment_factor": must be a number`
  expect complaint_about_cases(low_tide + `, {"name": "Scour", "embedment_factor": "1.2"}`)
    == `"cases[1].embedment_factor": must be a number`
}

test "a factor in quotes is complained of after any mistake in reading, and Main's comes first" {
  expect complaint_about_factor(`"20"`) == `"embedment_factor": must be from 1 to 3`
  expect complaint_about_cases("\{}", quay_with_factor(`"1.2"`)) == `"cases[0].name": is needed`

  cases_first =
    `{"cases": [{"name": "A", "embedment_factor": "1"}], ` + quay_with_factor(`"1"`)[1..]
  expect complaint_about_file(cases_first) == `"embedment_factor": must be a number`
}

test "cases have names of their own, and there are at most 20" {
  expect complaint_about_cases("\{}") == `"cases[0].name": is needed`
  expect complaint_about_cases(`{"name": " "}`)
    == `"cases[0].name": can't be blank or hold control characters`
  expect complaint_about_cases(`{"name": "A"}, {"name": "B"}, {"name": "A"}`)
    == `"cases": two cases have the same name`
  expect complaint_about_cases(`{"name": "A"}, {"name": "Main"}`)
    == `"cases": Main is the name of the file's own conditions`
  expect complaint_about_cases(`{"name": "main"}, {"name": "Main "}`) == "accepted"

  many = List.filled_by(21, i => "\{\"name\": \"C{i}\"}")
  expect complaint_about_cases(many[..20].join(",")) == "accepted"
  expect complaint_about_cases(many.join(",")) == `"cases": can have at most 20 cases`
}

test "a case is checked as a whole wall, and named" {
  expect complaint_about_cases(low_tide + `, {"name": "Shallow", "excavation_depth": 2}`)
    == `case "Shallow": every anchor depth must be less than the excavation depth`
  expect complaint_about_cases(`{"name": "Shallow", "excavation_depth": 2.001}`) == "accepted"

  peat = `{"name": "Bog", "layers": [{"name": "Peat", "bottom": 20, "friction_angle": 20, `
  expect complaint_about_cases(peat + `"unit_weight": 12, "saturated_unit_weight": 11}]}`)
    == `case "Bog": layer "Peat" has a saturated_unit_weight that's less than its unit_weight`
  expect complaint_about_cases(peat + `"unit_weight": 9, "saturated_unit_weight": 9}]}`)
    == `case "Bog": layer "Peat" is under water, and is lighter than water`

  // Main's light fill is dry until this case wets it.
  expect complaint_about_cases(low_tide, light_fill().replace(`"behind": 2.0`, `"behind": 2.5`))
    == `case "Low tide": layer "Fill" is under water, and is lighter than water`
}

test "Main is named too, but only if there are other cases" {
  shallow = quay.replace(`"excavation_depth": 7.0`, `"excavation_depth": 2`)
  fault = "every anchor depth must be less than the excavation depth"
  expect complaint_about_cases(low_tide, shallow) == "case \"Main\": {fault}"
  expect complaint_about_cases("", shallow) == fault
}
