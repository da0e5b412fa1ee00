// A sandbag's size in centimeters, once it has been filled, laid flat and trodden down.
import json { Json }

pub type Side = Int where 15 <= it <= 100
pub type Thickness = Int where 5 <= it <= 30

// A bag lies with its length along the barrier.
pub data Bag { length: Side, width: Side, thickness: Thickness }
pub Bag is Json

// The sand in one bag, in cubic centimeters.
pub fn Bag.volume(self) -> Int {
  claim result > 0

  @length * @width * @thickness
}

// Damp sand weighs about 1.6 grams to the cubic centimeter.
pub fn Bag.kilograms(self) -> Int { (@volume() * 16 + 5000) / 10_000 }
