// Loads on the ground behind the wall. Each runs along the wall's whole length, and distances are
// measured back from the wall.
import json { Json }
import math { pi }
import ./wall { NotNegative, Positive }

pub type Load = uniform(Uniform) | strip(Strip) | line(Line)

pub data Uniform { pressure: NotNegative }                                        // kPa
pub data Strip { pressure: NotNegative, distance: NotNegative, width: Positive }  // kPa, m and m
pub data Line { force: NotNegative, distance: NotNegative }                       // kN per m, and m

pub Load is Json { tag = :member("type") }

// What a load adds to the vertical stress at every depth, in kPa.
pub fn Load.surcharge(self) -> F64 {
  match self {
    :uniform(uniform) => uniform.pressure
    :strip(_) | :line(_) => 0.0
  }
}

// What a load adds directly to the pressure on the wall, in kPa. These are the elastic solutions,
// doubled for a stiff wall.
pub fn Load.side_pressure(self, depth: F64, excavation_depth: F64) -> F64 {
  match self {
    :uniform(_) => 0.0
    :strip(strip) => strip.side_pressure(depth)
    :line(line) => line.side_pressure(depth, excavation_depth)
  }
}

fn Strip.side_pressure(self, depth: F64) -> F64 {
  near_edge = @distance.atan2(depth)
  far_edge = (@distance + @width).atan2(depth)
  spread = far_edge - near_edge
  2.0 * @pressure / pi * (spread - spread.sin() * (near_edge + far_edge).cos())
}

// Following Terzaghi, a load that's nearer than 0.4 of the excavation depth acts as if it were that
// far away. The elastic solution has no limit close to the wall.
fn Line.side_pressure(self, depth: F64, excavation_depth: F64) -> F64 {
  distance = max(@distance, 0.4 * excavation_depth)
  4.0 * @force / pi * depth * (distance / (distance * distance + depth * depth)).powi(2)
}
