# Static Frogs

A static electricity show that works on damp days. Rub a rod on wool or silk, lower it over four
tissue frogs, and watch them rear up, leap, cling and shoot away. Foil lily pads, a grounded pond,
plus and minus marks and a running commentary let a class follow each leap.

It's a web page written in Stet, whose pages are experimental. It has been tried only in Chromium.

    stet run --watch    # serves it on port 8080, with Node 22.15 or later
    stet prove          # proves the claims
    stet test           # runs the tests, some of which need Chromium
    stet test --scripts # also resets Chromium's graphics under the built page, with Python 3
    stet release        # writes the site to site/dist

## Using it

- **Drag the rod** across a cloth. Wool makes the patches that it rubs negative, and silk makes them
  positive. The rod stays where you leave it. The arrow keys move it while the stage has the focus.
- **Lower it slowly** over a frog, rest it on a pad, or lay it in the pond to drain the patches that
  reach the water. The whole rod fits between the shore and the low pad.
- **Drag a frog** to a pad, the pond or the dry bank. While the stage has the focus, 1 to 4 pick one
  up, the arrow keys carry it, and Enter or its number lets it go.
- **Six lessons** each have a question and a hidden answer. "Show me" clears the stage and moves the
  rod for you, under the same rules.
- **Marks** (M), **Forces** (F) and **Field** (E) add to the picture. **Slow** (S), **Pause** (P) and
  **Reset** (R) control time, and **Big** (B) gives the window to the stage.
- **Fresh cloths** (C) takes all the charge off the wool and the silk, at once, even in a pause. It's
  disabled while neither has any, and in a replay.
- **The timeline** under the stage goes back over the last five minutes, and marks each event. Drag it,
  or give it the focus and use the arrows, Page Up, Page Down, Home and End. **Previous event** ([),
  **Step back** (,), **Step on** (.) and **Next event** (]) move along it. Unpause to play on from
  there. **Now** (N) returns to the present, and **Try from here** (T) takes over at the moment shown.

### Limits

- Reset and "Show me" lose the timeline for good. Nothing asks first.
- While one finger is holding something, a second finger presses only "Fresh cloths", and not Pause or
  any other button.
- A swipe that starts on the timeline goes back in time, even if it was meant to scroll the page.
- Some keyboard layouts lack the keys, such as [ on a German one and the letters on a Russian one. The
  buttons still work.

## The rules, and how they're checked

The rules are in site/src/rules, which has no vars or views. The drawing is in site/src/paint, and
the replay in site/src/replay.

Time passes in *ticks*, 240 to a second. The rod has eight *patches*, each pad has five *spots* of foil,
and each frog has two *ends*. Each of those holds its own charge.

Most of the claims are on one tick, `World.step` in world.stet. What they mean by touching is in
contact.stet, and by a pull or a voltage in coulomb.stet. Those have their own formulas and numbers, so
don't merge them with the code.

Every proof below takes these on trust. They're only tested:
- Where each cloth, patch, spot and end is, what a frog weighs, and how the forces on its two ends add
  up to one upward pull. model.tests works out the charges' places afresh.
- That the buttons, keys, pointer and demonstrations ask for the right thing, and that the page draws
  and words the result rightly.
- That nothing panics, and that every position stays a number.

*Free play* is a generated test. It starts from any lesson's stage, with an empty, full or mixed rod
and perhaps charged pads and frogs. It then drags the rod about, and carries and drops frogs.

**Charge moves in whole units, and the total stays zero** (ledger.stet).
- Proved: the charge on all objects and the ground adds up to zero. Each of the six totals is the right
  sum, so they add up to zero too. A move takes one unit from one place to another, and changes no other.
- Checked by the compiler (app.stet): the page makes such a move only in a tick or for "Fresh cloths".
  Reset and "Show me" start again with no charge, and a replay goes back to charges that a tick left.
- Only tested: that each total is shown under the right name.

**Nothing leaks** (world.stet, contact.stet, leaks.stet).
- Proved: in a tick, charge moves only within a frog or a pad, or between two things that touch. So a
  frog or a pad that nothing touches keeps its overall charge, and so does the ground while nothing
  is in the pond. Picking a frog up or letting it go moves no charge. Between ticks, "Fresh cloths"
  moves the cloths' charge to the ground, though they don't touch it.
- A frog touches the pad or the pond that its feet are on, and any pad that either of its ends meets,
  from any side.
- Proved: a frog's own movement never leaves it sitting on a pad, the pond or the bank unless it's
  really there. That a neighbor then nudges it less than one unit past the edge is only tested.
- Only tested: that a touch of the rod, the pond or another frog does share charge, and how much.

**A rod that's held near never leaves a frog in the pond with its own sign** (flow.stet, world.stet).
A pad or a frog with a charge of its own still acts on a wet frog. It can give it the rod's sign only
where it *outweighs* the rod, by giving the frog's middle at least as large a potential of the other sign.
Nothing that's joined to the pond has a charge of its own.
- Proved: when a tick is over, no frog in the pond has the sign of the rod's overall charge, unless a pad
  or a frog that's out of the pond outweighs the rod there, or the rod's own potential there lacks that
  sign. The exception is a tick in which electrons make 40 or more moves. That's of the frog's overall
  charge, so one of its ends may still have the rod's sign.
- Only tested: that a rod of one sign gives a potential of that sign, and that no charge which it has
  drawn from the pond is left outweighing it while it's held there. So is that a wet frog does take the
  opposite sign, unless it's shielded, and that the flow comes to rest.
- Two frogs that touch in the pond trade charge only with the water, so they aren't said to share it.
- Measured by hand: a tick takes about 0.15 ms, and 0.7 with all four frogs in the pond under a full rod
  and the pads.

**A frog lifts only when the electric pull exceeds its weight** (motion.stet, world.stet).
- Proved: the pull on a frog, both in a tick and on its card, follows Coulomb's law, softened at close
  range. It comes from the rod, the pads and the other frogs, and not from the cloths or the pond. A frog
  whose ends are both uncharged is never lifted.
- Proved: a sitting frog takes off if the upward pull exceeds its weight, and otherwise its feet
  stay at the same height. Without such a pull, any other frog can only coast upward on the speed that
  it already has, unless your hand lifts it.
- Proved: each lesson's frogs start with their feet on the stage, and neither a tick nor a hand takes
  them off it.
- A frog that sits flat starts to rear only if one end is pulled up by more than half of its weight.
  That's proved of the code for rearing, and not of the whole tick.
- Only tested: that the rod draws opposite charge to the nearest end, that a frog which isn't held up
  does fall, and that the rod stays on the stage. Free play also works out the pulls a second way, from
  the stage's energy.

**A full rod that's lowered slowly over a lone frog on the bank always stirs it** (world.stet). This is
only tested. If the frog has no charge, and its middle is anywhere under the patches, it shows charge at
both ends and rears or leaps before the rod's center is down to y = 480, whichever way it faced.
- A frog that sits flat on the bank turns round, at once, if the rod would then shift at least one more
  electron from end to end. So it comes to face a strong rod that's above and behind it. It doesn't turn
  round on a pad, in the pond or in a lull.

**Charge stays where it was rubbed on the rod** (rod.stet, flow.stet, world.stet).
- Proved: each time that the rod has traveled 46 units, the wool gives one electron to each patch that's
  against it, and the silk takes one, until the patch has a charge of nine.
- Proved: otherwise a patch can only lose charge, and only while a frog, a pad or the pond touches it.
  Only the pond can take its last three units. No electron runs along the rod.
- Only tested: that the pond empties each patch whose middle is over the water, and that all eight can
  lie in it at once, by pointer or keys. The rod's center then has 50 units of travel, from 626 to 676.

**Charge spreads across foil** (flow.stet, world.stet).
- Proved: when a tick is over, charge has finished spreading across each pad, along each frog, and
  between a frog and any pad that it touches. That is, the voltage left is too small to move a whole
  electron. The exception is a tick in which electrons make 40 or more moves, which may stop early.
- Only tested: that the next tick finishes the job, and that the rest of the stage's charge comes to
  rest. So is how the result looks: a lone pad's charge covers it, a rod draws opposite charge to the
  near edge, and no electron's move would lower the energy.

**A frog that the rod repels never clings to it** (frog.stet, world.stet).
- Proved: when a tick is over, a frog is clinging only if the rod attracts it, all the charges together
  draw its middle toward the rod, and the upward pull exceeds its weight.
- Only tested: that the frog's middle and the rod's nearest point are worked out rightly, and that a
  frog which is drawn to the rod does cling.

**A frog that's set down stops catching at the rod** (tries.stet). This is only tested. A frog may
start to cling twice. It then can't until the rod has moved by more than 4 of the stage's 1200 units,
its own overall charge has changed, or it has gone five seconds without fluttering against the rod.

**Frogs come to rest when the stage is left alone** (lull.stet, motion.stet). Once the rod has been
still for ten seconds, with nothing carried and no frog's overall charge changing, no card changes
what its frog is doing more than twice in any five seconds.
- A *lull* begins after five such seconds. It ends when the rod or a frog is moved, or when the frogs'
  charges are ones that they haven't had since then. In a lull a frog stops turning, except that a
  raised end sinks if it's pulled by no more than half the weight, or is too steep. A frog that's on a
  perch or at the rod stops moving sideways, whatever the sideways force, except to make room for a
  neighbor. Frogs still take off, fall and hover, and one may cling just as it arrives at the rod.
- In a lull, a frog never tilts further. That's proved of the code that moves one frog, and not of the
  whole tick.
- Only tested: when a lull begins and ends, and that the cards and the frogs then settle.
- Two kinds of frog still aren't at rest by then. One that the force holds aloft, away from the rod,
  glides on until its forces balance or it lands. That happens in about one generated show in eighty,
  and can take over a minute. And one that hops between a pad and the pond, carrying charge each time,
  can go on for ever. That happened in one show of 20,000.

**A card says what its frog is doing, and which way it's forced** (story.stet, wording.stet). This is
only tested.
- The rod isn't solid, so a frog can hover against it or inside it. A frog that's off the ground and
  touching the rod reads "at the rod", unless it's clinging or carried.
- The electric force reads "up" or "down", whether it attracts or repels, as in "up 41 > weight 20" or
  "down 49 + weight 20". It's rounded upward, and no force reads "up 0". So the number on a hovering
  frog's card goes to and fro by one until its last bobbing has died away, in half a minute or so.

**The commentary gives no reason that the marks and the cards contradict** (story.stet). A line is
judged when it's said, and then stays in the list.
- "Shoots away" is said of a frog that comes off while the rod drives it away, if its overall
  charge has the sign of the charged patch that's nearest its middle. That line follows any that tells
  how it got the charge. Any other frog slips off.
- "Pushed off the foil" is said of a frog that takes off from a pad, as it first gets 8 units above it,
  if it has that pad's sign and that pad alone pushes it up by more than its weight. Each takeoff gets
  its own line, after any that tells how the frog got its charge. The frog isn't also said to leap,
  even if the rod pulls it too, until it has landed, been caught or dropped below that pad.
- "Rears up, pulled by…" needs that end to be pulled up by over half the weight, and "up" on the
  card. "The pull beats its weight" needs the card to agree. Neither is said of a frog that the rod is
  driving away, nor unless unlike charges alone draw it up that hard.
- A cloth is said to turn patches negative or positive only once a patch that it rubs has that sign.
- A line about the ground gives the way that the electrons went on balance in that tick.
- The counts of electrons that a frog takes from the rod, or gives it, add up to those that crossed.
- Proved: a frog that "rears up" or "leaps" is pulled that hard, and the rod isn't driving it away. One
  that "shoots away" is being driven off, and has the sign of some patch. One that's "pushed off the
  foil" has the sign of a pad that pushes it up by more than its weight.
- Only tested: the rest of those rules, the order of the lines, the wording, and that a line is said
  at all. A frog that the rod throws while it isn't clinging gets no line for the throw.

**Each name belongs plainly to its own frog** (paint/names.stet). A name goes with its frog, just under
it or its pad. If a frog, a name, a pad or the rod is in the way, it takes a clear place nearby, and a
thread ties it to its frog.
- Checked on every call: no name covers another. The code picks among the free places, and panics if
  there are none. That there always is one, and the size of a name's tag, are only tested.
- Only tested: that a name is on the stage and clear of every frog, and that one without a thread is
  nearest to its own.

**In a pause, a press on the empty stage changes nothing, then or later** (show.stet). This is only
tested. It goes for any press that's neither on a frog nor within 70 units of the rod, and for a drag
that begins there, even if the show goes on before it ends. While the show runs, such a press calls
the rod over.

**The stage comes back by itself after the browser's graphics are reset** (theater.stet), with the show
as it was, in a pause or a replay too. This is only tested, by crashing Chromium's GPU process
(test/graphics_reset.py).

**A replayed moment is exactly one that happened** (replay/recording.stet, replay/player.stet). The page
keeps the last five minutes of the show's own time, until Reset or "Show me". It stores a scene for
every quarter of a second, and what the hand did before each tick, and runs the ticks between again.
Marks, Forces, Field, Slow and Big aren't recorded.
- Proved: at any past moment that's shown, the charges, the rod, the frogs, the commentary and the
  trails and sparks are just as that tick left them, however it was reached. So what's proved above
  holds in a replay too. Being recorded makes no difference to a tick.
- Proved: as time passes, the oldest moment is dropped only when the recording is full. It never holds
  more than a quarter of a second beyond that.
- Only tested: that it's full at five minutes, that the page's memory then stops growing, and that
  the picture, cards, totals and commentary are drawn from the moment shown.
- Measured by hand, with no GPU: going to a moment takes about 30 ms. Five minutes take 7 MB, and more
  while a frog is carried. Keeping the timeline up to date adds about 2.5 ms to a frame of 12.5.

**Looking back changes nothing** (replay/player.stet, show.stet).
- Proved: going to a moment or playing a replay leaves the live show and its past as they were, and so
  does any move of the rod or a frog during a replay.
- Only tested: that the timeline and its four buttons first pause the show and let go of whatever is
  held. So a frog that you were carrying falls when the live show goes on.
- Only tested: that a lesson waits and then goes on, and that the stage says "Replay" and how to take over.

**"Try from here" makes the moment shown the present** (replay/player.stet).
- Proved: the later moments and events are dropped, and the earlier ones are kept. The present is then
  the moment that was shown, with every charge, speed and line, except that nothing is dragging the rod,
  and a carried frog is let go. It goes on by ordinary ticks, so what's proved above still holds.
- Only tested: that the lesson stops, that the rod then stays still, and that Pause is left as it is.

**The timeline marks each event** (replay/scene.stet). That's a tick in which the commentary has a frog
rear, leap, cling, come off the rod or be pushed off the foil, or in which charge crosses between the
rod and a frog, a pad or the pond.
- Proved: "Previous event" and "Next event" skip no event that the recording holds.
- Only tested: that each event is recorded and kept, and where it's marked.

**"Fresh cloths" leaves neither cloth with any charge, and moves nothing** (replay/scene.stet,
replay/player.stet).
- Proved: just after it, neither cloth has any charge, and the ground has gained what they had. Every
  patch of the rod, spot of foil and end of a frog keeps its charge. The rod and the frogs keep their
  places and speeds, and a carried frog is still carried.
- Proved: the commentary gains one line, with the count of electrons that crossed on balance, and the
  timeline keeps its times, its events and its past.
- Proved: in a replay, or if neither cloth has any charge, it changes nothing that's shown.
- Only tested: the line's wording, that the marks and tags go, when the button is disabled, that the
  pointer or the keys keep their hold, that a lesson goes on, that Pause is left as it is, and that the
  next tick goes as it would have.

## Where the brief was silent

- A frog rears by pivoting on one end, so the other end has only its half of the weight to lift.
  A sideways force can't prop up an end that's pulled by less than that half, and an end that isn't
  pulled upward at all is down within two seconds, at the stage's edges too. That's only tested.
- Leaving the ground takes a pull above the whole weight. Your own hand can always pick a frog up.
- The rod is an imaginary material that lies between wool and silk, so one rod can take either sign.
  A real class would use plastic with wool, and glass with silk. The units are made up too.
- A frog hangs from the rod for 0.7 seconds before charge crosses. A patch keeps its last three units
  unless it's wetted, which is why a lightly rubbed rod makes a frog go on clinging.
- The cloths' charge is counted, but pulls on nothing. The pond doesn't pull on anything either. The
  cloths and the pond show at most 72 marks each, and their tags give the full count.
- Pads are solid only from above, and the rod doesn't block a frog that isn't pulled up to it. A hand
  that would hold a frog partway through a pad stands it on top.
- A patch gives charge to one thing at a time, a pad or the pond before a frog, and a frog takes it
  only by the end that's nearer the rod.
- The rod can't carry a frog past the top of the stage, which scrapes it off as the other edges do.
- A past moment is the stage as its tick left it. A pause takes no time, so a frog that was moved
  during one is in its new place a tick later.
- A frog that rears or leaps twice running makes two events, though the commentary doesn't repeat its
  newest line.
- The key of a disabled button does nothing, and doesn't pause the show.
- In a replay, "Let me take over" and turning to another lesson stop the lesson, as they do in a pause.
  The replay goes on.
- "Fresh cloths" sends the cloths' charge to the ground, so that the total stays zero. The pond's marks
  and the Ground total show it, and the new line says how many electrons went which way on balance, or
  that the two charges cancel out.
- Each press of "Fresh cloths" gets its own line, even if the last line was the same. A replay shows the
  fresh cloths from the tick after the press, as it does a frog that was moved during a pause.
- A click or a tap on "Fresh cloths" leaves the focus where it is, so the keys keep hold of a frog. A
  second finger can press it while the first is holding something.
- Nothing leaks into the air, and nothing is saved.

## Stet's parts

The page uses Stet's look, icons, tabs, tooltips and shortcuts. It leaves out extra/data_table, since
the frogs' gauges and the totals are live readings with nothing to sort, filter or select. The timeline is
the browser's own slider, since widgets/range_slider has two thumbs. It leaves out extra/undo, which
would keep a whole copy of the stage for each of 72,000 ticks.
