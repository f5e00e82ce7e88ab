test "the schedule follows the temperature, whatever order the bands are in" {
  hot = Band { from: 350, schedule: Schedule { name: "hot", length: 5m } }
  warm = Band { from: 150, schedule: Schedule { name: "warm", length: 20m } }
  var warming = Warming {
    sensor: "rotor",
    bands: [hot, warm],
    coldest: Schedule { name: "cold", length: 1h },
  }

  if each(false, true) { warming.bands.reverse() }

  expect warming.choose(350).name == "hot"
  expect warming.choose(349.999).name == "warm"
  expect warming.choose(150).name == "warm"
  expect warming.choose(149.999).name == "cold"
  expect warming.choose(-20).name == "cold"
}
