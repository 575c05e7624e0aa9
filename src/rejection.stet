// Why an anchor level gives no design.
pub table Rejection | reason: Str {
  needs_deeper_soil | "needs soil below the deepest described layer"
  nothing_to_hold   | "no net push toward the excavation above its floor"
  anchor_too_low    | "anchor too low: the wall would tip over it"
  pushed_back       | "the water in front pushes the wall back"
  anchor_would_push | "the anchor would have to push on the wall"
}
