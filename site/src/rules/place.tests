expect places(1).size == 1 and places(4).size == 30 and places(6).size == 91

test "two places touch when their centers are one orange apart" {
  for a in places(6) {
    for b in places(6) {
      // Layers of spheres whose radius is 1 are the square root of 2 apart.
      squared = (a.x() - b.x()).pow(2) + (a.z() - b.z()).pow(2) + 2 * (a.layer - b.layer).pow(2)
      expect a.touches(b) == (squared == 4)
    }
  }
}

test "a place's supports are the four that touch it from below" {
  for place in places(6).filter(place => place.layer > 0) {
    below = places(6).filter(other => other.layer < place.layer and other.touches(place))
    expect below == place.supports()
  }
}
