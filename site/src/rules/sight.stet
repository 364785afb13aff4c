// What can be seen of a pile from each of its faces.
import ./pile { Pile }
import ./place { Place }

// The faces, in the order in which they come round as a display is turned.
pub type Face = south | east | north | west

// A display stands with a corner to the aisle, so that one face looks left and another right.
pub type Side = left | right

pub fn face_toward(side: Side, quarter_turns: Int) -> Face {
  Face.all[(quarter_turns + Int(side)).floor_mod(4)]
}

// How near a place is to someone who's looking at this face.
fn Face.nearness(self, place: Place) -> Int {
  match self {
    :south => place.z()
    :east => place.x()
    :north => -place.z()
    :west => -place.x()
  }
}

// How far along the face a place is.
fn Face.lane(self, place: Place) -> Int {
  if self is :south | :north { place.x() } else { place.z() }
}

fn Face.is_in_front(self, other: Place, place: Place) -> Bool {
  @nearness(other) > @nearness(place) and (@lane(other) - @lane(place)).abs() <= 1
}

// A place can be seen along its own row, or else over the top of that row. Braces hide nothing.
pub fn is_in_view(pile: Pile, face: Face, place: Place) -> Bool {
  is_row_clear =
    not pile.fruit.any((other, _) => other.layer == place.layer and face.is_in_front(other, place))
  is_row_clear
    or not pile.fruit.any(
      (other, _) => other.layer > place.layer and face.is_in_front(other, place)
    )
}

// Whether a place can be seen from any face.
pub fn is_exposed(pile: Pile, place: Place) -> Bool {
  Face.all.any(face => is_in_view(pile, face, place))
}
