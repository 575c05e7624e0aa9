// Reads a wall from its JSON file, and words the complaint about one that can't be used.
import json
import ./load_case
import ./plausibility { is_plausible }
import ./wall { Wall, main_case }

pub data InvalidWall { message: Text }

// A complaint only names its case if the file has several.
pub fn complaint(wall: Wall, case_name: Str, fault: Str) -> InvalidWall {
  InvalidWall {
    message: if wall.cases.is_empty() { fault } else { "case \"{case_name}\": {fault}" },
  }
}

// The library also reads an exact number from a string, which an embedment factor can't be.
fn refuse_quoted_factors(source: [u8]) {
  file = json.parse(source)
  cases = file.at("cases").as_list() else json.no_items
  for conditions in [file.root()] + cases.list() {
    factor = conditions.at("embedment_factor")
    if factor.as_text() is not none { fail factor.error("must be a number") }
  }
}

fn decode(source: [u8]) -> Wall {
  wall = json.decode_strict<Wall>(source, accepts_non_finite: false)
  refuse_quoted_factors(source)
  wall
}

pub fn parse(source: [u8]) -> Wall {
  claim if succeeds {
    is_plausible(result)
      and every case in result.cases { is_plausible(load_case.wall_in(result, case)) }
  }

  wall = decode(source) catch e {
    // The library's text leaves out a stray name, which in a case may be a real one that's shared.
    is_in_a_case = e.path.starts_with("cases[")
    fail InvalidWall { message: if is_in_a_case { "\"{e.path}\": {e.reason}" } else { "{e}" } }
  }

  if plausibility.fault(wall) is some(fault) { fail complaint(wall, main_case, fault) }
  for case in wall.cases {
    if plausibility.fault(load_case.wall_in(wall, case)) is some(fault) {
      fail complaint(wall, case.name, fault)
    }
  }

  wall
}
