// A frog turns one way on the ground and another in the air, and turning moves its charges at no
// cost. So a steady force could keep it rocking and hopping for ever. Once the stage has been left
// alone for a while, there's a lull, in which the frogs settle.
import ./frog { Frog }
import ./ledger { Ledger }
import ./rod { Rod }
import ./stage { Vector }

// This is five seconds, which is long enough for a frog to leap, be thrown and land.
const waiting_ticks = 1200

// The rod closes in on the hand for ever, so a move of less than this is none.
const least_move = 0.01

// Where the rod was left, the frogs' overall charges since then, and the ticks since the last news.
pub type Lull { rod_at: Vector, charges_seen: Set<List<Int>> = Set(), ticks: Int = 0 }

pub fn Lull.new(rod: Rod) -> Lull { Lull { rod_at: rod.center } }

pub fn Lull.has_begun(self) -> Bool { @ticks >= waiting_ticks }

// Takes note of how a tick has left the stage.
pub fn Lull.observe(edit self, frogs: [Frog], ledger: Ledger, rod: Rod) {
  has_moved = (rod.center - @rod_at).length() > least_move
  if has_moved or frogs.any(frog => frog.stance is :held) { self = Lull(rod) }

  // A frog that rocks in the pond can pump an electron in and out, so only a new charge is news.
  charges = frogs.map(frog => ledger.on_frog(frog.name))
  @ticks = if @charges_seen.has(charges) { @ticks + 1 } else { 0 }
  @charges_seen.add(charges)
}
