// The owner's worked walls, each with all that the command should print for it.
import server/scenarios { CommandResult, run_command }
import ./main

fn with_tool(scene: fn()) { scenarios.run(main.main, autostart: false, scene) }

// A 6 m cut with one anchor level and four sections. `more` is put among the wall's names.
fn six_metre_cut(layers: [Str], more: Str = "", anchor: F64 = 1.0, increment: F64 = 0.5) -> Text {
  """
    \{"excavation_depth": 6, "layers": [{layers.join(", ")}], "anchor_depths": [{anchor}], {more}
    "passive_factor": 1.5, "length_increment": {increment}, "sections": [
    \{"name": "S500", "mass": 70, "modulus": 500, "allowable_stress": 180},
    \{"name": "S1200", "mass": 97, "modulus": 1200, "allowable_stress": 180},
    \{"name": "S1800", "mass": 109, "modulus": 1800, "allowable_stress": 180},
    \{"name": "S2600", "mass": 147, "modulus": 2600, "allowable_stress": 180}]}
    """
}

const stiff_clay =
  `{"name": "Clay", "bottom": 20, "unit_weight": 19, "friction_angle": 0, "cohesion": 46}`

const sand_to_the_floor = `{"name": "Sand", "bottom": 6, "unit_weight": 18, "friction_angle": 30}`

fn expect_design(input: Str, report: Str) {
  with_tool(() => {
    expect run_command("", input: input) == CommandResult { exit_code: 0, stdout: report }
  })
}

test "a wall with no room for the least embedment is refused" with scenarios {
  input = six_metre_cut(
    [
      sand_to_the_floor,
      `{"name": "Stiff clay", "bottom": 7.4, "unit_weight": 20, "friction_angle": 0, "cohesion": 150}`,
    ],
    `"least_embedment": 1.2,`,
  )
  report = """
    CONDITIONS (depths are below the top of the wall)
    Excavation floor  6.000 m
    Water             none
    Surface loads     none
    Passive factor    1.5
    Least pressure    5 kPa for each metre of depth, in soil with cohesion
    Least embedment   1.200 m

    SOIL
    Layer       Bottom (m)     Ka     Kp
    Sand             6.000  0.333  3.000
    Stiff clay       7.400  1.000  1.000

    ANCHOR LEVELS TRIED
    Depth (m)  Length (m)  Force (kN)  Bending (kNm)  Steel (kg)  Section
        1.000           -           -              -           -  needs soil below the deepest described layer

    """

  stderr = "sheetpile: the wall is refused: needs soil below the deepest described layer\n"
  with_tool(() => {
    expect run_command("", input: input) == CommandResult { exit_code: 1, stdout: report, stderr }
  })
}
