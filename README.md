# Static Frogs

A static electricity show that works on damp days. Rub a rod on wool or silk, lower it over four
tissue frogs, and watch them rear up, leap, cling and shoot away. Foil lily pads, a grounded pond,
plus and minus marks and a running commentary let a class follow each leap.

It's a web page written in Stet, whose pages are experimental. It has been tried only in Chromium.

    stet run --watch    # serves it on port 8080, with Node 22.15 or later
    stet prove          # proves the claims
    stet test           # runs the tests, some of which need Chromium
    stet release        # writes the site to site/dist

## Using it

- **Drag the rod** across a cloth. Wool makes the patches that it rubs negative, and silk makes them
  positive. The rod stays where you leave it. The arrow keys move it while the stage has the focus.
- **Lower it slowly** over a frog, rest it on a pad, or lay it in the pond to drain it.
- **Drag a frog** to a pad, the pond or the dry bank. That takes a pointer or a finger.
- **Six lessons** each have a question and a hidden answer. "Show me" clears the stage and moves the
  rod for you, under the same rules.
- **Marks** (M), **Forces** (F) and **Field** (E) add to the picture. **Slow** (S), **Pause** (P) and
  **Reset** (R) control time, and **Big** (B) gives the window to the stage.

## The rules, and how they're checked

The rules are in site/src/rules, which has no vars or views. The drawing is in site/src/paint.

**Charge moves in whole units, and the total stays zero** (ledger.stet).
- Proved: the charge on all objects and the ground adds up to zero, and so do the six totals that
  the page is given to show. A move takes one unit from one place to another, and changes no other.
- Only tested: that each total counts the right places, and is shown under the right name.

**A frog lifts only when the electric pull exceeds its weight** (motion.stet, world.stet).
- Proved: a sitting frog takes off if the upward pull exceeds its weight, and otherwise its feet
  stay at the same height. It clings to the rod only while the pull exceeds its weight. A frog that's
  sitting flat starts to rear only if one end is pulled up by more than half of its weight.
- Only tested: that the pull is worked out rightly, by Coulomb's law, and that the rod draws opposite
  charge to the nearest end. That a falling frog never turns upward without such a pull is proved of
  the step that changes its speed, and tested of whole shows.

**Charge stays where it was rubbed on the rod** (rod.stet, flow.stet, world.stet).
- Proved: a patch that isn't against a cloth keeps its charge unless something touches it, and a
  touch can only take charge away. A stroke trades one unit between a patch and its cloth, up to nine.
- Only tested: finding which patches are against a cloth, a frog, a pad or the pond, and that a touch
  does share charge.

**Charge spreads across foil** (flow.stet). This is only tested, with generated amounts on any spot,
as is the charge's coming to rest.

**A frog that the rod repels never clings to it** (frog.stet, world.stet).
- Proved: when a tick is over, a frog is clinging only if the whole electric force, and the rod's own
  part of it, both draw its middle toward the rod, and the pull exceeds its weight.
- Only tested: that those forces and the rod's nearest point are worked out rightly, and that a frog
  which is drawn to the rod does cling.

**A frog that's set down stops catching at the rod** (tries.stet). This is only tested. A frog may
start to cling twice. It then can't until the rod has moved by more than 4 of the stage's 1200 units,
its own overall charge has changed, or it has gone five seconds without fluttering against the rod.

**The commentary gives no reason that the marks and the cards contradict** (story.stet). This is only
tested, on every tick of generated shows. A line is judged when it's said, and then stays in the list.
- "Like charges repel" is said of a frog that comes off while the rod drives it away, if its overall
  charge has the sign of the charged patch that's nearest its middle. That line follows any that tells
  how it got the charge. Any other frog slips off.
- "Rears up, pulled by…" needs that end to be pulled up by over half the weight, and no push on the
  card. "The pull beats its weight" needs the card to agree. Neither is said of a frog that the rod is
  driving away.
- A cloth is said to turn patches negative or positive only once a patch that it rubs has that sign.

The demonstrations, the commentary, the controls and the drawing are only tested.

## Where the brief was silent

- A frog rears by pivoting on one end, so the other end has only its half of the weight to lift.
  A sideways force can't prop up an end that's pulled by less than that half, and an end that isn't
  pulled upward at all is down within two seconds, at the stage's edges too. That's only tested.
- Leaving the ground takes a pull above the whole weight. Your own hand can always pick a frog up.
- The rod is an imaginary material that lies between wool and silk, so one rod can take either sign.
  A real class would use plastic with wool, and glass with silk. The units are made up too.
- A frog hangs from the rod for 0.7 seconds before charge crosses. A patch keeps its last three units
  unless it's wetted, which is why a lightly rubbed rod makes a frog go on clinging.
- The cloths' charge is counted, but pulls on nothing. The pond doesn't pull on anything either. The
  cloths and the pond show at most 72 marks each, and their tags give the full count.
- Pads are solid only from above, and the rod doesn't block a frog that isn't pulled up to it.
- On a card, any upward force is a "pull" and any downward one a "push". So a frog that's repelled by
  a rod below it shows a pull, and may hover where that equals its weight. One that has the rod lying
  through it can also jiggle on the ground, while its card switches to "in the air" and back.
- Nothing leaks into the air, and nothing is saved.

## Stet's parts

The page uses Stet's look, icons, tabs, tooltips and shortcuts. It leaves out extra/data_table, since
the frogs' gauges and the totals are live readings with nothing to sort, filter or select.
