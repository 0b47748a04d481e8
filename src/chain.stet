// The vanes that one monarch has won in a round, which hang one below another.
import ./compass { Point, distance }

// The top vane comes first.
pub data Chain { vanes: List<Point> = [] }

// The position of the highest vane that a new one would tangle with.
pub fn Chain.snag(self, vane: Point) -> Size? {
  @vanes.find_where(hanging => distance(hanging, vane) <= 1)
}

// Hangs a vane at the bottom. If it tangles with another, both drop, with all that hung between.
pub fn Chain.with_vane(self, vane: Point) -> Chain {
  claim if @vanes.all(hanging => distance(hanging, vane) > 1) {
    result.vanes == @vanes + [vane]
  } else {
    kept = result.vanes.size
    kept < @vanes.size and result.vanes == @vanes[..kept] and distance(@vanes[kept], vane) <= 1
  }

  // No vane is left hanging that the new one touches.
  claim every at, hanging in @vanes {
    if distance(hanging, vane) <= 1 { result.vanes.size <= at }
  }

  match @snag(vane) {
    some(at) => Chain { vanes: @vanes[..at] }
    none => Chain { vanes: @vanes + [vane] }
  }
}

// The top vane is worth 1, the next 2, and so on.
pub fn Chain.score(self) -> Size {
  claim 2 * result == @vanes.size * (@vanes.size + 1)

  @vanes.size * (@vanes.size + 1) / 2
}
