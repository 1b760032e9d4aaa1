// The hexagonal ring: where each wrestler stands, and who meets whom.

// A place in axial coordinates, where `column` runs to the right and `row` down and to the right.
pub data Place { column: i8, row: i8 }

// The six ways to take a step: across, and along each of the two slants.
const steps = [(1, 0), (-1, 0), (0, 1), (0, -1), (1, -1), (-1, 1)]

// The number of steps from one place to the other.
pub fn Place.distance(self, other: Place) -> Int {
  claim (result == 0) == (self == other)
  claim (result == 1) == steps.has((Int(other.column) - @column, Int(other.row) - @row))

  across = Int(@column) - other.column
  down = Int(@row) - other.row
  max(max(across.abs(), down.abs()), (across + down).abs())
}

// Wrestlers are numbered in reading order.
pub type Wrestler = Size

pub data Bout { first: Wrestler, second: Wrestler }

pub type Radius = i8 where 1 <= it <= 3

pub type Ring {
  pub readonly radius: Radius,
  pub readonly places: List<Place>,
  pub readonly neighbors: List<List<Wrestler>>,
}
  // The ring is a full hexagon, with one wrestler in each place.
  claim every place: Place { @places.has(place) == is_inside(place, @radius) }
  claim every i in 1..@places.size { comes_before(@places[i - 1], @places[i]) }
  // A wrestler's neighbors are just those who stand one step away, once each.
  claim @neighbors.size == @places.size
  claim every wrestler, listed in @neighbors { lists_neighbors(@places, wrestler, listed) }

spec fn is_inside(place: Place, radius: Int) -> Bool {
  place.distance(Place { column: 0, row: 0 }) <= radius
}

spec fn comes_before(a: Place, b: Place) -> Bool {
  a.row < b.row or (a.row == b.row and a.column < b.column)
}

spec fn lists_neighbors(places: [Place], wrestler: Wrestler, listed: [Wrestler]) -> Bool {
  wrestler < places.size
    and (every other in listed { other < places.size })
    and (every other in 0..places.size {
      listed.has(other) == (places[wrestler].distance(places[other]) == 1)
    })
    and (every i in 1..listed.size { listed[i - 1] < listed[i] })
    and listed
      == range_list(0, places.size).filter(other => places[wrestler].distance(places[other]) == 1)
}

pub fn Ring.new(radius: Radius) -> Ring {
  claim result.radius == radius

  var places = List<Place>()
  for row in -radius..radius + 1 {
    for column in -radius..radius + 1 {
      invariant every place: Place {
        places.has(place)
          == (is_inside(place, radius) and comes_before(place, Place { column, row }))
      }

      if (column + row).abs() <= radius { places.push(Place { column, row }) }
    }
  }

  neighbors = List.filled_by(places.size, wrestler => neighbors_among(places, wrestler))
  Ring { radius, places, neighbors }
}

fn neighbors_among(places: [Place], wrestler: Wrestler) -> List<Wrestler> {
  require wrestler < places.size
  claim lists_neighbors(places, wrestler, result)

  var found = List<Wrestler>()
  for other, place in places {
    if places[wrestler].distance(place) == 1 { found.push(other) }
  }

  found
}

pub fn Ring.size(self) -> Size { @places.size }

pub fn Ring.wrestlers(self) -> List<Wrestler> {
  claim result.size == @places.size and every i, wrestler in result { wrestler == i }

  List.filled_by(@size(), wrestler => wrestler)
}

pub fn Ring.center(self) -> Wrestler { @size() / 2 }

spec fn Ring.has_bout(self, bout: Bout) -> Bool {
  bout.first < bout.second < @places.size
    and @places[bout.first].distance(@places[bout.second]) == 1
}

// Each pair of neighbors, once.
pub fn Ring.bouts(self) -> List<Bout> {
  claim every bout: Bout { result.has(bout) == @has_bout(bout) }

  var bouts = List<Bout>()
  for first, neighbors in @neighbors {
    for at, second in neighbors {
      invariant every bout: Bout {
        bouts.has(bout)
          == (@has_bout(bout)
            and (bout.first < first or (bout.first == first and neighbors[..at].has(bout.second))))
      }

      if first < second { bouts.push(Bout { first, second }) }
    }
  }

  bouts
}

// Any two neighbors have a bout, whichever of them is named first.
pub proof fn neighbors_have_a_bout(ring: Ring, a: Wrestler, b: Wrestler) {
  require a < ring.size() and ring.neighbors[a].has(b)
  claim a != b and ring.bouts().has(Bout { first: min(a, b), second: max(a, b) })
}

pub type Direction = left | right | up | down

// The neighbor in that direction, or the same wrestler at the ropes. No one stands straight above
// or below, so a path zigzags, leaning right from even rows and left from odd ones.
pub fn Ring.step(self, wrestler: Wrestler, direction: Direction) -> Wrestler {
  row = @places[wrestler].row
  ahead = @neighbors[wrestler].filter(other => match direction {
    :left => @places[other].row == row and other < wrestler
    :right => @places[other].row == row and other > wrestler
    :up => @places[other].row < row
    :down => @places[other].row > row
  })

  (if row % 2 == 0 { ahead.last() } else { ahead.first() }) else wrestler
}
