// Both calls take the caller's own type of vertex.

import earclip

data Pin { name: Text, east: u16, north: u16 }

test "vertices can be of any type" {
  pins = [
    Pin { name: "gate", east: 0, north: 0 },
    Pin { name: "well", east: 9, north: 0 },
    Pin { name: "barn", east: 0, north: 9 },
  ]

  mesh = earclip.triangulate(pins, [], pin => (pin.east, pin.north))
  expect mesh.triangles.size == 1
  expect mesh.triangles[0].map(vertex => pins[vertex].name).sorted() == ["barn", "gate", "well"]
}

unique type Station { east: F64, north: F64, label: Str, readings: Map<Text, F64> = Map() }

// The claims call `position` and map over the vertices, which mustn't limit what callers can pass.
test "vertices needn't be plain or copyable, and reading a position may change something" {
  stations = [
    Station { east: 0.0, north: 0.0, label: "gate" },
    Station { east: 9.0, north: 0.0, label: "well" },
    Station { east: 0.0, north: 9.0, label: "barn" },
  ]

  var labels = List<Text>()
  mesh = earclip.triangulate(stations, [], station => {
    labels.push(station.label)
    (station.east.to_int_clamped(0, 9), station.north.to_int_clamped(0, 9))
  })

  expect mesh.triangles.size == 1 and labels == ["gate", "well", "barn"]
}

test "loose rings can have such vertices too, and each position is read once, in order" {
  var stations = List<Station>(), labels = List<Text>()
  stations.push(Station { east: 0.0, north: 0.0, label: "gate" })
  stations.push(Station { east: 9.0, north: 0.0, label: "well" })
  stations.push(Station { east: 0.0, north: 9.0, label: "barn" })
  shape = earclip.triangulate_shape([stations], station => {
    labels.push(station.label)
    (station.east.to_int_clamped(0, 9), station.north.to_int_clamped(0, 9))
  })

  expect shape.mesh.triangles.size == 1 and labels == ["gate", "well", "barn"]
}
