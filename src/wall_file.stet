// Reads a wall from its JSON file, and words the complaint about one that can't be used.
import json { Json }
import ./load_case
import ./plausibility { is_plausible }
import ./wall { Wall, main_case }

pub data InvalidWall { message: Text }

// A complaint only names its case if the file has several.
pub fn complaint(wall: Wall, case_name: Str, fault: Str) -> InvalidWall {
  InvalidWall {
    message: if wall.cases.is_empty() { fault } else { "case \"{case_name}\": {fault}" },
  }
}

// Just the embedment factors of a file and its cases, as they were written.
data WrittenFactors is Json {
  embedment_factor: json.RawJson? = none,
  cases: List<WrittenFactors> = [],
}

fn WrittenFactors.is_quoted(self) -> Bool {
  @embedment_factor is some(factor) and factor.text().starts_with("\"")
}

// The library reads an exact number from a string too. So a depth or a section's figure in quotes
// is accepted, but an embedment factor has to be refused, as a passive factor is. A Wall doesn't
// show how its numbers were written, so this looks in the file, and skips all its other names.
fn place_of_quoted_factor(source: [u8]) -> Text? {
  written = json.decode<WrittenFactors>(source)
  if written.is_quoted() { return "embedment_factor" }

  at = try written.cases.find_where(case => case.is_quoted())
  "cases[{at}].embedment_factor"
}

fn decode(source: [u8]) -> Wall {
  {
    wall = json.decode_strict<Wall>(source, accepts_non_finite: false)
    if place_of_quoted_factor(source) is some(place) {
      fail InvalidWall { message: "\"{place}\": must be a number" }
    }

    wall
  } catch json.Error(e) {
    // The library's text leaves out a stray name, which in a case may be a real one that's shared.
    is_in_a_case = e.path.starts_with("cases[")
    fail InvalidWall { message: if is_in_a_case { "\"{e.path}\": {e.reason}" } else { "{e}" } }
  }
}

pub fn parse(source: [u8]) -> Wall {
  claim if succeeds {
    is_plausible(result)
      and every case in result.cases { is_plausible(load_case.wall_in(result, case)) }
  }

  wall = decode(source)
  if plausibility.fault(wall) is some(fault) { fail complaint(wall, main_case, fault) }
  for case in wall.cases {
    if plausibility.fault(load_case.wall_in(wall, case)) is some(fault) {
      fail complaint(wall, case.name, fault)
    }
  }

  wall
}
