// Prints an SVG picture of a triangulated fish. It uses the table of neighbors to shade each
// triangle by how many steps it is from the nose, and to draw the outline.

import earclip { Mesh }

// The package knows nothing of this type, apart from how `main` says to read it.
data Pixel { column: Int, row: Int }

fn pixels(places: [(Int, Int)]) -> List<Pixel> {
  places.map(((column, row)) => Pixel { column, row })
}

// The edge of the tail is a straight run.
fn body() -> List<Pixel> {
  pixels([
    (20, 200),
    (60, 140),
    (120, 95),
    (190, 70),
    (240, 20),
    (310, 15),
    (380, 40),
    (335, 85),
    (400, 120),
    (460, 170),
    (510, 115),
    (580, 80),
    (580, 140),
    (580, 200),
    (580, 260),
    (580, 320),
    (510, 285),
    (460, 230),
    (400, 280),
    (330, 315),
    (350, 375),
    (285, 370),
    (240, 330),
    (175, 325),
    (110, 300),
    (50, 250),
    (95, 220),
  ])
}

// An eye, a gill and three scales, of which two touch.
fn openings() -> List<List<Pixel>> {
  [
    pixels([(110, 160), (122, 140), (146, 140), (158, 160), (146, 180), (122, 180)]),
    pixels([(190, 125), (222, 165), (228, 215), (190, 275), (203, 215), (202, 168)]),
    pixels([(280, 130), (320, 160), (280, 190)]),
    pixels([(280, 190), (320, 230), (280, 265)]),
    pixels([(360, 170), (400, 200), (360, 230)]),
  ]
}

// How many shared edges have to be crossed to reach each triangle from the first.
fn steps_from(first: Int, mesh: Mesh) -> Map<Int, Int> {
  var steps = Map.of_pairs([(first, 0)]), waiting = Deque<(Int, Int)>()
  waiting.push_back((first, 0))
  while waiting.pop_front() is some((triangle, count)) {
    for side in mesh.neighbors[triangle] {
      if side is some(neighbor) and not steps.has(neighbor) {
        steps[neighbor] = count + 1
        waiting.push_back((neighbor, count + 1))
      }
    }
  }

  steps
}

fn main() {
  boundary = body()
  holes = openings()
  mesh = earclip.triangulate(boundary, holes, pixel => (pixel.column, pixel.row))

  // The indexes count through the boundary, and then through each hole.
  vertices = boundary + holes.flat_map(hole => hole)
  places = vertices.map(pixel => "{pixel.column},{pixel.row}")
  nose = mesh.triangles.find_where(triangle => triangle.has(0)) else panic("vertex 0 is used")

  Console.print(`<svg xmlns="http://www.w3.org/2000/svg" width="600" height="400">`)
  for triangle, steps in steps_from(nose, mesh) {
    [a, b, c] = mesh.triangles[triangle]
    color = "rgb({max(250 - 7 * steps, 0)},{180 - steps % 2 * 15},{min(60 + 6 * steps, 255)})"
    Console.print(
      "<path d='M{places[a]} L{places[b]} L{places[c]}Z' fill='{color}' stroke='white'/>"
    )
  }

  for number, triangle in mesh.triangles {
    for side in 0..3 {
      if mesh.neighbors[number][side] is not none { continue }
      (from, to) = (places[triangle[side]], places[triangle[(side + 1) % 3]])
      Console.print("<path d='M{from} L{to}' stroke='#234' stroke-width='2'/>")
    }
  }

  Console.print("</svg>")
}
