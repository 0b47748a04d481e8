// The sixteen points of the compass, which are the cards' ranks and the wind's directions.

// Clockwise from north.
pub type Point = n | nne | ne | ene | e | ese | se | sse | s | ssw | sw | wsw | w | wnw | nw | nnw

pub fn Point.label(self) -> Text { @name.upper_ascii() }

// The number of points from here to `other`, going clockwise.
pub fn Point.clockwise_to(self, other: Point) -> Int { (Int(other) - Int(self)).floor_mod(16) }

// The number of points between two directions, by the shorter way around.
pub fn distance(a: Point, b: Point) -> Int {
  claim result == min((Int(a) - Int(b)).abs(), 16 - (Int(a) - Int(b)).abs())

  min(a.clockwise_to(b), b.clockwise_to(a))
}

// Turns clockwise, or the other way if `points` is negative.
pub fn Point.turned(self, points: Int) -> Point { Point.all[(Int(self) + points).floor_mod(16)] }

expect distance(:nnw, :nne) == 2
expect distance(:e, :w) == 8
expect distance(:sw, :sw) == 0

expect Point.all.map(point => point.label()).join(" ")
  == "N NNE NE ENE E ESE SE SSE S SSW SW WSW W WNW NW NNW"

expect Point.nnw.turned(3) == :ne
expect Point.n.turned(-1) == :nnw
