// The things on the stage, and the places on them where charge can sit.

pub const patch_count = 8
pub const spot_count = 5

pub type Cloth = wool | silk
pub type Pad = low | high
pub type End = head | tail

// The rod's patches and a pad's spots are both numbered from the left.
pub type Patch = Int where 0 <= it < patch_count
pub type Spot = Int where 0 <= it < spot_count

// The frogs are all one size, but are cut from different thicknesses of tissue.
pub table Name | label: Str | weight: Int {
  bruno        | "Bruno"    | 40
  pip          | "Pip"      | 20
  moss         | "Moss"     | 30
  lily         | "Lily"     | 30
}

pub type Site = ground | cloth(Cloth) | rod(Patch) | foil(Pad, Spot) | frog(Name, End)

pub fn Site.conducts(self) -> Bool { self is :ground | :foil(_, _) | :frog(_, _) }
