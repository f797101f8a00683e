// What the claims mean by touching. This takes from the code only where things are, which is also
// where they're drawn. The sizes are written out, so that a slip in the code can't change them too.
import vectors { vec2 }
import ./frog { Frog }
import ./ledger { Hop }
import ./rod { Rod }
import ./sites { Cloth, End, Name, Pad, Patch, Site }
import ./stage { Vector }

// A cloth is 136 wide, and rubs a patch whose middle is over it.
pub spec fn is_against(rod: Rod, patch: Patch, cloth: Cloth) -> Bool {
  middle = rod.patch_position(patch)
  (middle.x - stage.cloth_x(cloth)).abs() <= 68.0 and 44.0 <= middle.y <= 204.0
}

// A patch is 36 wide and 30 thick, and lies on whatever is within one unit of its underside.
pub spec fn is_in_pond(rod: Rod, patch: Patch) -> Bool {
  middle = rod.patch_position(patch)
  not middle.x < 500.0 and 596.0 - middle.y <= 16.0
}

// A pad is 160 wide, and any of the patch may be over it.
pub spec fn lies_on(rod: Rod, patch: Patch, pad: Pad) -> Bool {
  (middle, top) = (rod.patch_position(patch), stage.pad_center(pad))
  (middle.x - top.x).abs() <= 98.0 and middle.y <= top.y and top.y - middle.y <= 16.0
}

// A frog's paper reaches 20 round each end. It has to overlap both the patch and the rod's outline.
pub spec fn meets_paper(rod: Rod, patch: Patch, end: Vector) -> Bool {
  on_axis = rod.center + vec2((end.x - rod.center.x).clamp(-129.0, 129.0), 0.0)
  (end.x - rod.patch_position(patch).x).abs() <= 38.0 and (end - on_axis).length() - 15.0 <= 20.0
}

// Whether the pond, a pad or a frog touches a patch.
pub spec fn is_touched(rod: Rod, patch: Patch, frogs: [Frog]) -> Bool {
  is_in_pond(rod, patch) or any pad: Pad { lies_on(rod, patch, pad) } or any frog in frogs {
    any end: End { meets_paper(rod, patch, frog.position(end)) }
  }
}

pub spec fn patch_meets(rod: Rod, patch: Patch, other: Site, frogs: [Frog]) -> Bool {
  match other {
    :rod(_) => false
    :cloth(cloth) => is_against(rod, patch, cloth)
    :ground => is_in_pond(rod, patch)
    :foil(pad, _) => lies_on(rod, patch, pad)
    :frog(name, end) => any frog in frogs {
      frog.name == name and meets_paper(rod, patch, frog.position(end))
    }
  }
}

// A frog stands on what it sits on. In any other stance, its feet have to be right on the surface.
pub spec fn stands_in_pond(frog: Frog) -> Bool {
  if frog.stance is :sitting(perch) { return perch is :pond }
  not frog.feet.x < 500.0 and frog.feet.y == 596.0
}

spec fn stands_on(frog: Frog, pad: Pad) -> Bool {
  if frog.stance is :sitting(perch) { return perch == :pad(pad) }
  top = stage.pad_center(pad)
  (frog.feet.x - top.x).abs() <= 80.0 and frog.feet.y == top.y
}

// An end meets a pad through the frog's feet, or by its own paper from any side.
pub spec fn meets_foil(frog: Frog, end: End, pad: Pad) -> Bool {
  (point, top) = (frog.position(end), stage.pad_center(pad))
  on_foil = top + vec2((point.x - top.x).clamp(-80.0, 80.0), 0.0)
  stands_on(frog, pad) or (point - on_foil).length() <= 20.0
}

pub spec fn conductor_meets(one: Site, other: Site, frogs: [Frog]) -> Bool {
  match (one, other) {
    (:foil(pad, _), :foil(other_pad, _)) => pad == other_pad
    (:frog(name, _), :ground) => any frog in frogs { frog.name == name and stands_in_pond(frog) }
    (:frog(name, end), :foil(pad, _)) => any frog in frogs {
      frog.name == name and meets_foil(frog, end, pad)
    }
    (:frog(name, end), :frog(other_name, other_end)) =>
      name == other_name or ends_meet(name, end, other_name, other_end, frogs)
    else => false
  }
}

spec fn ends_meet(name: Name, end: End, other_name: Name, other_end: End, frogs: [Frog]) -> Bool {
  any frog in frogs {
    any other in frogs {
      frog.name == name
        and other.name == other_name
        and (frog.position(end) - other.position(other_end)).length() <= 40.0
    }
  }
}

// Whether two sites touch, or are parts of one pad or one frog. No patch is joined to another.
pub spec fn are_joined(one: Site, other: Site, rod: Rod, frogs: [Frog]) -> Bool {
  if one is :rod(patch) { return patch_meets(rod, patch, other, frogs) }
  if other is :rod(patch) { return patch_meets(rod, patch, one, frogs) }
  conductor_meets(one, other, frogs) or conductor_meets(other, one, frogs)
}

pub spec fn jump_no_gap(hops: [Hop], rod: Rod, frogs: [Frog]) -> Bool {
  every hop in hops { are_joined(hop.from, hop.to, rod, frogs) }
}

pub spec fn is_frog_alone(name: Name, rod: Rod, frogs: [Frog]) -> Bool {
  every end: End {
    every other: Site {
      if are_joined(:frog(name, end), other, rod, frogs) {
        other is :frog(same, _) and same == name
      }
    }
  }
}

pub spec fn is_pad_alone(pad: Pad, rod: Rod, frogs: [Frog]) -> Bool {
  (every frog in frogs {
    not (meets_foil(frog, :head, pad) or meets_foil(frog, :tail, pad))
  }) and (every patch: Patch { not lies_on(rod, patch, pad) })
}

pub spec fn is_pond_empty(rod: Rod, frogs: [Frog]) -> Bool {
  (every frog in frogs { not stands_in_pond(frog) })
    and (every patch: Patch { not is_in_pond(rod, patch) })
}
