# Static Frogs

Static Frogs is a static electricity show for a science class. It's a web page, so it works on damp
days. You rub a rod on wool or silk and lower it over four tissue frogs, which rear up, leap, cling
and shoot away. The class can count the charges, read each frog's forces, and go back over a leap
as slowly as it likes.

## Make a frog leap

You need Stet, and Node 22.15 or later. Run this in the project's folder:

    stet run --watch

1. Open http://127.0.0.1:8080, and click **Show me**. The rod rubs itself on the wool and comes down
   over Pip, the light green frog. In under ten seconds he leaps, clings and shoots away.
2. Once he has, click **Previous event** until it's grayed out. Then click **Next event** once.

The show is now paused at the moment of the leap, and the page reads:

| Where | What it reads |
|-|-|
| The timeline | 6.646 s |
| Pip's card | in the air, 0, up 24 > weight 20 |
| The totals | Wool +72, Silk 0, Rod −72, Frogs 0, Pads 0, Ground 0, Total 0 |
| The newest line | Pip leaps! The pull beats its weight of 20. |

So the rod has taken 72 electrons from the wool. Pip has no charge overall, but the rod has made his
head positive, and pulls him up by more than he weighs.

To do it by hand, click **Reset**, and drag the rod to and fro across the wool until Rod reads −72.
Then lower it slowly over Pip.

## What is proved, and what is only tested

A rule that's *proved* has been checked by Stet's prover for every possible show. One that's *only
tested* has been tried on chosen and random shows.

These are proved:

- Charge moves in whole units, and its total is always zero.
- As time passes, charge moves only between things that touch. It stays where it was rubbed on the rod.
- Charge spreads across foil and along a frog, though a very busy instant may leave some to the next.
- The pull on a frog follows Coulomb's law, and lifts the frog only if it exceeds the frog's weight.
- A frog that the rod repels isn't left clinging to it.
- A frog in the pond isn't left with the rod's sign, with the exceptions that are given below.
- When the commentary says that a frog rears, leaps or is thrown, the forces bear that out.
- A replay shows exactly what happened, and looking back changes nothing.

These are only tested:

- A full rod does stir a frog, a touch does share charge, and the frogs come to rest afterward.
- The buttons, keys, pointer and lessons ask for the right thing, and the page draws and words the
  result rightly.
- Nothing panics, and every position stays a number.
- Each cloth and each charge is where it should be, each frog has the right weight, and the forces on
  its two ends add up to one upward pull.

Every proof takes the last three of those on trust. [The rules](#the-rules) has the details.

## Using it

- **Drag the rod** across a cloth to charge it. Wool makes it negative, and silk makes it positive. The
  rod stays where you leave it. The arrow keys move it while the stage has the focus.
- **Lower it slowly** over a frog, rest it on a foil pad, or lay it in the pond to drain it.
- **Drag a frog** to a pad, the pond or the dry bank. While the stage has the focus, 1 to 4 pick one
  up, the arrow keys carry it, and Enter or its number lets it go.
- **Six lessons** each have a question and a hidden answer. "Show me" clears the stage and moves the
  rod for you, under the same rules.
- **Marks** (M), **Forces** (F) and **Field** (E) add to the picture. **Slow** (S), **Pause** (P) and
  **Reset** (R) control time, and **Big** (B) gives the window to the stage.
- **[Fresh cloths](#fresh-cloths)** (C) takes all the charge off the wool and the silk.
- **The timeline** under the stage goes back over the last five minutes. Drag it, or give it the focus
  and use the arrows, Page Up, Page Down, Home and End. **Previous event** ([), **Step back** (,),
  **Step on** (.) and **Next event** (]) move along it. Unpause to play on from there. **Now** (N)
  returns to the present, and **Try from here** (T) takes over at the moment shown.

### Limits

- The page has been tried only in Chromium, and Stet's pages are experimental.
- Nothing is saved. Reset and "Show me" start again with no charge, and lose the timeline for good.
  Nothing asks first.
- While one finger is holding something, a second can press only "Fresh cloths", and not Pause or any
  other button.
- A swipe that starts on the timeline goes back in time, even if it was meant to scroll the page.
- Some keyboard layouts lack the keys, such as [ on a German one and the letters on a Russian one. The
  buttons still work.

## The rules

Time passes in *ticks*, 240 to a second. A *busy* tick is one in which electrons make 40 or more
moves. The rod has eight *patches*, each pad has five *spots* of foil, and each frog has two *ends*.
Each of those holds its own charge. The stage is 1200 units wide, and y is measured down from its top.
All the units are made up.

Each rule names its files. A bare name is in site/src/rules, and paint and replay are beside that folder.

### Charge

**Charge moves in whole units, and the total stays zero** (ledger.stet).

- Proved: the charge on all objects and the ground adds up to zero. Each of the six totals is the right
  sum, so they add up to zero too. A move takes one unit from one place to another, and changes no other.
- Only tested: each total is shown under the right name.

**Nothing leaks,** into the air or anywhere else (links.stet, leaks.stet). A frog touches the pad or the
pond that its feet are on, and any pad that either of its ends meets, from any side.

- Proved: in a tick, charge moves only within a frog or a pad, or between two things that touch. So a
  frog or a pad that nothing touches keeps its overall charge, and so does the ground while nothing
  is in the pond. Picking a frog up or letting it go moves no charge.
- Only tested: a touch of the rod, the pond or another frog does share charge, and by the right amount.

**Charge stays where it was rubbed on the rod** (rod.stet, drain.stet). The rod is an imaginary
material that lies between wool and silk, so one rod can take either sign. A real class would use
plastic with wool, and glass with silk.

A patch gives charge to one thing at a time, a pad or the pond before a frog. A frog takes it only by
the end that's nearer the rod, and one that clings hangs for 0.7 seconds before any crosses.

- Proved: each time that the rod has traveled 46 units, the wool gives one electron to each patch that's
  against it, and the silk takes one, until the patch has a charge of nine.
- Proved: otherwise a patch can only lose charge, and only while a frog, a pad or the pond touches it.
  No electron runs along the rod. Only the pond can take a patch's last three units, which is why a
  frog goes on clinging to a lightly rubbed rod.
- Only tested: the pond empties each patch whose middle is over the water. All eight can lie in it at
  once, between the shore and the low pad, by pointer or keys. The rod's center then has 50 units of
  travel, from 626 to 676.

**Charge spreads across foil** (spread.stet, flow.stet).

- Proved: when a tick is over, charge has finished spreading across each pad, along each frog, and
  between a frog and any pad that it touches. That is, the voltage left is too small to move a whole
  electron. A busy tick may stop early.
- Only tested: the next tick finishes the job, and the rest of the stage's charge comes to rest. A lone
  pad's charge covers it, a rod draws opposite charge to a pad's near edge, and no electron's move
  would lower the energy.

**A rod that's held near never leaves a frog in the pond with its own sign** (pond.stet). A pad or a
frog with a charge of its own still acts on a wet frog. It can give it the rod's sign only where it
*outweighs* the rod, by giving the frog's middle at least as large a potential of the other sign.
Nothing that's joined to the pond has a charge of its own. Two frogs that touch in the pond trade
charge only with the water, so they aren't said to share it.

- Proved: when a tick is over, no frog in the pond has the sign of the rod's overall charge. The
  exceptions are a busy tick, a place where the rod's own potential lacks that sign, and one where a
  pad or a frog that's out of the pond outweighs the rod. This is of the frog's overall charge, so one
  of its ends may still have the rod's sign.
- Only tested: a rod of one sign gives a potential of that sign, and no charge that it has drawn from
  the pond is left outweighing it while it's held there. A wet frog does take the opposite sign, unless
  it's shielded.

### Frogs

**A frog lifts only when the electric pull exceeds its weight** (field.stet, motion.stet). Your own hand
can always pick one up.

- Proved: the pull on a frog, both in a tick and on its card, follows Coulomb's law, softened at close
  range. It comes from the rod, the pads and the other frogs. The charge on the cloths and in the pond
  is counted, but pulls on nothing. A frog whose ends are both uncharged is never lifted.
- Proved: a sitting frog takes off if the upward pull exceeds its weight, and otherwise its feet stay at
  the same height. Without such a pull, any other frog can only coast upward on the speed that it has.
- Only tested: the rod draws opposite charge to the nearest end, and a frog that isn't held up does fall.

**A frog rears by pivoting on one end,** so the other has only its half of the weight to lift
(motion.stet).

- Proved of the code for rearing, and not of the whole tick: a frog that sits flat starts to rear only
  if one end is pulled up by more than half of its weight.
- Only tested: a sideways force can't prop up an end that's pulled by less than that half. An end that
  isn't pulled upward at all is down within two seconds, at the stage's edges too.

**A full rod that's lowered slowly over a lone frog on the bank always stirs it** (motion.stet). This is
only tested. If the frog has no charge, and its middle is anywhere under the patches, it shows charge at
both ends and rears or leaps before the rod's center is down to y = 480, whichever way it faced.

That's because a frog that sits flat on the bank turns round, at once, if the rod would then shift at
least one more electron from end to end. So it comes to face a strong rod that's above and behind it.
It doesn't turn round on a pad, in the pond or in a lull, which is described below.

**Everything stays on the stage** (motion.stet, rod.stet). Pads are solid only from above, and a hand
that would hold a frog partway through one stands it on top. The rod isn't solid, so it doesn't block a
frog that isn't pulled up to it, and a frog can hover against it or inside it. The rod can't carry a
frog past the top of the stage, which scrapes it off as the other edges do.

- Proved: each lesson's frogs start with their feet on the stage, and neither a tick nor a hand takes
  them off it. A frog's own movement never leaves it sitting on a pad, the pond or the bank unless it's
  really there.
- Only tested: a neighbor then nudges it less than one unit past the edge, and the rod stays on the stage.

**A frog that the rod repels never clings to it** (frog.stet, release.stet).

- Proved: when a tick is over, a frog is clinging only if the rod attracts it, all the charges together
  draw its middle toward the rod, and the upward pull exceeds its weight.
- Only tested: the frog's middle and the rod's nearest point are worked out rightly, and a frog that's
  drawn to the rod does cling.

**A frog that's set down stops catching at the rod** (tries.stet). This is only tested. A frog may
start to cling twice. It then can't until the rod has moved by more than 4 units, its own overall charge
has changed, or it has gone five seconds without fluttering against the rod.

**Frogs come to rest when the stage is left alone** (lull.stet, motion.stet). Once the rod has been
still for ten seconds, with nothing carried and no frog's overall charge changing, no card changes
what its frog is doing more than twice in any five seconds.

A *lull* begins after five such seconds. It ends when the rod or a frog is moved, or when the frogs'
charges are ones that they haven't had since then. In a lull a frog stops turning, except that a
raised end sinks if it's pulled by no more than half the weight, or is too steep. A frog that's on a
perch or at the rod stops moving sideways, whatever the sideways force, except to make room for a
neighbor. Frogs still take off, fall and hover, and one may cling just as it arrives at the rod.

Two kinds of frog still aren't at rest after ten seconds. One that the force holds aloft, away from the
rod, glides on until its forces balance or it lands. That happens in about one random show in eighty,
and can take over a minute. One that hops between a pad and the pond, carrying charge each time, can go
on for ever. That happened in one show of 20,000.

- Proved of the code that moves one frog, and not of the whole tick: in a lull, a frog never tilts further.
- Only tested: a lull begins and ends when it should, and the cards and the frogs then settle.

### What the class is shown

**There's a mark for each unit of charge** (paint/marks.stet). The cloths and the pond show at most 72
each, and their tags give the full count.

**A card says what its frog is doing, and which way it's forced** (wording.stet). This is only tested.

- A frog that's off the ground and touching the rod reads "at the rod", unless it's clinging or carried.
- The electric force reads "up" or "down", whether it attracts or repels, as in "up 41 > weight 20" or
  "down 49 + weight 20". It's rounded upward, and no force at all reads "up 0". So the number on a
  hovering frog's card goes to and fro by one until its bobbing has died away, in half a minute or so.

**The commentary gives no reason that the marks and the cards contradict** (story.stet, reasons.stet).
A line is judged when it's said, and then stays in the list.

- "Rears up, pulled by…" needs that end to be pulled up by over half the weight, and "up" on the
  card. "The pull beats its weight" needs the card to agree. Neither is said of a frog that the rod is
  driving away, nor unless unlike charges alone draw it up that hard.
- "Shoots away" is said of a frog that comes off while the rod drives it away, if its overall
  charge has the sign of the charged patch that's nearest its middle. That line follows any that tells
  how it got the charge. Any other frog slips off. One that the rod throws while it isn't clinging gets
  no line for the throw.
- "Pushed off the foil" is said of a frog that takes off from a pad, as it first gets 8 units above it,
  if it has that pad's sign and that pad alone pushes it up by more than its weight. Each takeoff gets
  its own line, after any that tells how the frog got its charge. The frog isn't also said to leap,
  even if the rod pulls it too, until it has landed, been caught or dropped below that pad.
- A cloth is said to turn patches negative or positive only once a patch that it rubs has that sign.
- A line about the ground gives the way that the electrons went on balance in that tick.
- The counts of electrons that a frog takes from the rod, or gives it, add up to those that crossed.
- Proved: a frog that "rears up" or "leaps" is pulled that hard, and the rod isn't driving it away. One
  that "shoots away" is being driven off, and has the sign of some patch. One that's "pushed off the
  foil" has the sign of a pad that pushes it up by more than its weight.
- Only tested: the rest of those rules hold, and the lines are said at all, in the right order and words.

**Each name belongs plainly to its own frog** (paint/names.stet). A name goes with its frog, just under
it or its pad. If a frog, a name, a pad or the rod is in the way, it takes a clear place nearby, and a
thread ties it to its frog.

- Checked on every call: no name covers another. The code picks among the free places, and panics if
  there are none.
- Only tested: there always is one, and a name's tag is the size that the code takes it to be. A name is
  on the stage and clear of every frog, and one without a thread is nearest to its own.

**The stage comes back by itself after the browser's graphics are reset** (site/src/theater.stet), with
the show as it was, in a pause or a replay too. This is only tested, by crashing Chromium's GPU process.

### The controls

**In a pause, a press on the empty stage changes nothing, then or later** (site/src/show.stet). This is
only tested. It goes for any press that's neither on a frog nor within 70 units of the rod, and for a
drag that begins there, even if the show goes on before it ends. While the show runs, such a press
calls the rod over.

**The key of a disabled button does nothing,** and doesn't pause the show (site/src/controls.stet). This
is only tested.

### The timeline

**A replayed moment is exactly one that happened** (replay/recording.stet, replay/player.stet). The page
keeps the last five minutes of the show's own time. Marks, Forces, Field, Slow and Big aren't recorded.
A past moment is the stage as its tick left it. A pause takes no time, so a frog that was moved during
one is in its new place a tick later.

- Proved: at any past moment that's shown, the charges, the rod, the frogs, the commentary and the
  trails and sparks are just as that tick left them, however it was reached. So what's proved above
  holds in a replay too. Being recorded makes no difference to a tick.
- Proved: as time passes, the oldest moment is dropped only when the recording is full. It never holds
  more than a quarter of a second beyond that.
- Only tested: it's full at five minutes, and the page's memory then stops growing. The picture, cards,
  totals and commentary are drawn from the moment shown.

**Looking back changes nothing** (replay/player.stet, site/src/show.stet). In a replay, "Let me take
over" and turning to another lesson stop the lesson, as they do in a pause, and the replay goes on.

- Proved: going to a moment or playing a replay leaves the live show and its past as they were, and so
  does any move of the rod or a frog during a replay.
- Only tested: the timeline and its four buttons first pause the show and let go of whatever is held. So
  a frog that you were carrying falls when the live show goes on. A lesson waits and then goes on, and
  the stage says "Replay" and how to take over.

**"Try from here" makes the moment shown the present** (replay/player.stet).

- Proved: the later moments and events are dropped, and the earlier ones are kept. The present is then
  the moment that was shown, with every charge, speed and line, except that nothing is dragging the rod,
  and a carried frog is let go. It goes on by ordinary ticks, so what's proved above still holds.
- Only tested: the lesson stops, the rod then stays still, and Pause is left as it is.

**The timeline marks each event** (replay/scene.stet). That's a tick in which the commentary has a frog
rear, leap, cling, come off the rod or be pushed off the foil, or in which charge crosses between the
rod and a frog, a pad or the pond. A frog that rears or leaps twice running makes two events, though the
commentary doesn't repeat its newest line.

- Proved: "Previous event" and "Next event" skip no event that the recording holds.
- Only tested: each event is recorded, kept, and marked in the right place.

### Fresh cloths

**"Fresh cloths" leaves neither cloth with any charge, and moves nothing** (replay/scene.stet,
replay/player.stet). It works at once, even in a pause. It's disabled in a replay, and while neither
cloth has any charge.

The charge goes to the ground, though the cloths don't touch it, so that the total stays zero. The
pond's marks and the Ground total show it. A new line says how many electrons went which way on balance,
or that the two charges cancel out. Each press gets its own line, even if the last was the same. A
replay shows the fresh cloths from the tick after the press.

A click or a tap on the button leaves the focus where it is, so the keys keep hold of a frog.

- Checked by the compiler (site/src/app.stet): nothing but this button and a tick ever moves an electron.
- Proved: just after a press, neither cloth has any charge, and the ground has gained what they had.
  Every patch of the rod, spot of foil and end of a frog keeps its charge. The rod and the frogs keep
  their places and speeds, and a carried frog is still carried.
- Proved: the commentary gains one line, with the right count, and the timeline keeps its times, its
  events and its past.
- Proved: in a replay, or if neither cloth has any charge, a press changes nothing that's shown.
- Only tested: the line is worded rightly, the marks and tags go, and the button is disabled when it
  should be. The pointer or the keys keep their hold, a lesson goes on, Pause is left as it is, and the
  next tick goes as it would have.

## Working on it

    stet prove          # proves the claims
    stet test           # runs the tests, some of which need Chromium
    stet test --scripts # also runs test/graphics_reset.py, which needs Python 3
    stet release        # writes the site to site/dist

Start with `World.step` in site/src/rules/world.stet. It's one tick, and most of the claims are on it.

| Folder | What it holds |
|-|-|
| site/src | The page's views are here, and show.stet has its state. |
| site/src/rules | The rules are here, with no vars or views. |
| site/src/replay | It stores a scene for every quarter of a second, and what a person did before each tick. It runs the ticks between again. |
| site/src/paint | It draws the stage. |

Some code looks like a copy on purpose. What the claims mean by touching is in contact.stet, and by a
pull or a voltage in coulomb.stet. model.tests works out the charges' places afresh, and the pulls from
the stage's energy. The `Model` in replay/player.tests keeps every scene. Each has its own formulas and
numbers, so don't merge it with the code that it checks.

Many tests use *free play*, from rules/helpers.tests. It starts from any lesson's stage, with an empty,
full or mixed rod and perhaps charged pads and frogs. It then drags the rod about, and carries and drops
frogs.

These costs were measured by hand. A tick takes about 0.15 ms, and 0.7 with all four frogs in the pond
under a full rod and the pads. With no GPU, going to a moment takes about 30 ms, and keeping the
timeline up to date adds about 2.5 ms to a frame of 12.5. Five minutes take 7 MB, and more while a frog
is carried.

The page uses Stet's look, icons, tabs, tooltips and shortcuts. It leaves out extra/data_table, since
the frogs' gauges and the totals are live readings with nothing to sort, filter or select. The timeline is
the browser's own slider, since widgets/range_slider has two thumbs. It leaves out extra/undo, which
would keep a whole copy of the stage for each of 72,000 ticks.
