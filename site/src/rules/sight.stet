// What a shopper can see of a pile from each of its faces, and what the picture shows of it.
import ./pile { Pile }
import ./place { Place }

// The faces, in the order in which they come round as a display is turned.
pub type Face = south | east | north | west

// A display stands with a corner to the aisle, so that one face looks left and another right.
pub type Side = left | right

pub fn face_toward(side: Side, quarter_turns: Int) -> Face {
  Face.all[(quarter_turns + Int(side)).floor_mod(4)]
}

// How near a place is to someone who's looking at this face.
fn Face.nearness(self, place: Place) -> Int {
  match self {
    :south => place.z()
    :east => place.x()
    :north => -place.z()
    :west => -place.x()
  }
}

// How far along the face a place is.
fn Face.lane(self, place: Place) -> Int {
  if self is :south | :north { place.x() } else { place.z() }
}

fn Face.is_in_front(self, other: Place, place: Place) -> Bool {
  @nearness(other) > @nearness(place) and (@lane(other) - @lane(place)).abs() <= 1
}

// A place can be seen along its own row, or else over the top of that row. Braces hide nothing.
pub fn is_in_view(pile: Pile, face: Face, place: Place) -> Bool {
  is_row_clear =
    not pile.fruit.any((other, _) => other.layer == place.layer and face.is_in_front(other, place))
  is_row_clear
    or not pile.fruit.any(
      (other, _) => other.layer > place.layer and face.is_in_front(other, place)
    )
}

// The picture looks down on the corner between the two front faces. An orange covers the middle of
// a place if it's so many layers higher, and so many radii nearer to both of those faces. The
// numbers follow from scene/camera.stet, and scene/targets.tests holds them to it.
table covers(higher: Int, nearer: Int) -> Bool {
  1 | 1 or 3 => true
  2 | 4 or 6 => true
  3 | 7      => true
  _ | _      => false
}

// Whether the picture shows a place's middle, once its display is at rest. Only fruit hides it.
pub fn shows_middle(pile: Pile, quarter_turns: Int, place: Place) -> Bool {
  (left, right) = (face_toward(:left, quarter_turns), face_toward(:right, quarter_turns))
  not pile.fruit.any((other, _) => {
    // An orange that's nearer to one face than to the other is drawn too far to that side.
    nearer = left.nearness(other) - left.nearness(place)
    nearer == right.nearness(other) - right.nearness(place)
      and covers(other.layer - place.layer, nearer)
  })
}
