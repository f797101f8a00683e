// Nothing leaks. This follows from each electron's moving only between things that touch.
import ./contact
import ./frog { Frog }
import ./ledger { Hop, gain }
import ./rod { Rod }
import ./sites { Name, Pad }

pub proof fn frog_gains_nothing(name: Name, hops: [Hop], rod: Rod, frogs: [Frog]) {
  require contact.jump_no_gap(hops, rod, frogs) and contact.is_frog_alone(name, rod, frogs)
  claim gain(hops, :frog(name, :head)) + gain(hops, :frog(name, :tail)) == 0

  if hops.size > 0 { frog_gains_nothing(name, hops[..hops.size - 1], rod, frogs) }
}

pub proof fn pad_gains_nothing(pad: Pad, hops: [Hop], rod: Rod, frogs: [Frog]) {
  require contact.jump_no_gap(hops, rod, frogs) and contact.is_pad_alone(pad, rod, frogs)
  claim gain(hops, :foil(pad, 0))
      + gain(hops, :foil(pad, 1))
      + gain(hops, :foil(pad, 2))
      + gain(hops, :foil(pad, 3))
      + gain(hops, :foil(pad, 4))
    == 0

  if hops.size > 0 { pad_gains_nothing(pad, hops[..hops.size - 1], rod, frogs) }
}

pub proof fn ground_gains_nothing(hops: [Hop], rod: Rod, frogs: [Frog]) {
  require contact.jump_no_gap(hops, rod, frogs) and contact.is_pond_empty(rod, frogs)
  claim gain(hops, :ground) == 0

  if hops.size > 0 { ground_gains_nothing(hops[..hops.size - 1], rod, frogs) }
}
