# Reviews

## 2027-01-08, of 7c07d60

Places are in the stage's units, 1200 by 680. The bank ends at x = 500, and the rod's place is its center's.

**Tried** on the built page, in Chromium: the ticket's six cases; "Fresh cloths" twice, in a pause, and
with stepping back and "Try from here"; the timeline after five minutes; the Cling, Foil and Pond lessons
by hand; one to three frogs in the pond; lowering the rod slowly and fast all along the stage; and
windows from 320 to 1920 wide. On the rules alone, 2,000 random shows and 288 scripted ones gave no
panic. I saw no proved rule broken. I didn't try touch, or any other browser.

### Bug: a frog in the pond takes the rod's own sign, if it touches another frog there

- **Input.** On a new page, drag Moss into the pond at x = 645, and Bruno beside it at x = 560, so that
  they touch. Drag Pip out of the way, to x = 60. Fill the rod on the wool (−72), take it to (450, 235),
  lower it slowly to (450, 330), and leave it. The rod touches nothing, and no frog takes off.
- **Right answer.** Moss is positive, or at the least not negative. Both frogs stand in the grounded
  pond, so the rod drives electrons out of both. SPEC.md has the rod draw opposite charge, and the Pond
  lesson teaches that a grounded frog gets "charge opposite to the rod's". The page agrees when Moss is
  alone at 645 (+1, "up 20"), or at 660, just clear of Bruno (+1, "up 15").
- **What it did.** It says "Electrons run from the ground into Moss." Moss reads −1 and "down 9 +
  weight 30", and still does 15 seconds later. So the class sees a minus rod draw electrons out of the
  ground, and repel a grounded frog. It's the same with the rod at y = 300 or 315. With silk, Moss is +1
  under a rod of +72. With Bruno, Pip and Moss at 560, 645 and 730, Moss is −2, and Ground reads 0.

### For the owner to decide

README.md allows each of these.

1. **A frog can be hurled across the stage without "shoots away".** On a new page, fill the rod on the
   wool, and bring it down from (550, 230) to the ground in one second. Moss flies to the top left
   corner. The lines are "Moss slips off the rod." and "Moss takes 19 electrons from the rod.", and none
   says that like charges repel. A frog that's thrown while it isn't clinging gets no line for the throw.
2. **One key loses the timeline.** R, which is next to T and E, empties it at once, even in a replay. So
   does "Show me". Nothing asks first, and nothing brings it back.
3. **"Fresh cloths" puts the cloths' marks in the pond.** Fill the rod on the wool, and press C. The pond,
   which nothing has touched, shows 72 plus marks, and they pull on nothing. If the rod is then laid in
   the pond, the marks go, so the class never sees the rod's electrons arrive there.
4. **Frogs may still be moving long after the rod has stopped.** In 2 of the 288 scripted shows, frogs
   moved 23 to 71 units between 15 and 25 seconds after it did. None had the endless hopping that
   README.md also names.

## 2027-01-08, second review, of c9f3259

The code is the same as above, so that review's bug is still open. Places are given in the same way.

**Tried** on the built page, in Chromium: emulated touch, with one finger and two; keys under Caps Lock
and other layouts, and with the focus on the tabs, the timeline or a hidden button; letting go outside the
stage; Reset in mid-drag; a rod that's off center over a frog; frogs under a pad; and a reset of the
browser's graphics. In eight random shows with pauses, "Fresh cloths" and "Try from here", all 1,218
replayed moments had the same readings and pixels as they had live. With a frog carried for seven
minutes, memory stopped at 11 MB. On the rules alone, 3,000 random shows gave no panic. I saw no proved
rule broken. I didn't try a real touch screen, or any other browser.

### Bug 1: a full rod can come right down onto a frog's head, and draw no charge to it

- **Input.** On a new page, clear the bank round Pip: drag Bruno to x = 700, and Moss to the high pad.
  Fill the rod on the wool (−72), take it to (200, 235), and lower it to (200, 520) in eight seconds.
  All of Pip is under the rod, with his nose at its tip.
- **Right answer.** Pip's head, which is his nearest end, turns positive, and he rears or leaps. SPEC.md
  says "The rod draws opposite charge to a frog's nearest end, lifting it", and these are the Leap
  lesson's own steps. That lesson, at x = 300, lifts him from 180 units higher.
- **What it did.** The rod ends up drawn across Pip's eyes. He has no marks, hasn't moved, and reads
  "up 0 < weight 20", even 15 seconds later. Nothing is said of him, and the stage still says "Now lower
  it slowly over a frog". It's the same at x = 190. The dead band is wider higher up: at y = 410 he reads
  "up 0" at x = 180, 200 and 220. Moss, who faces the other way, reads "up 0" on a new page as the rod
  comes down to y = 440 at any x that I tried from 550 to 600.

### Bug 2: a lone frog in the pond takes the rod's own sign, if it's under a pad

This is the wrong answer of the first review, but no frog touches it, so README.md's warning misses it.

- **Input.** On a new page, drag Lily to the bank at x = 380, and Bruno into the pond at x = 890, under
  the low pad. Fill the rod on the wool (−72), take it by way of (600, 235) to (900, 235), lower it to
  (900, 450) in four seconds, and leave it. The rod touches nothing.
- **Right answer.** Bruno is positive, or 0 if the pad shields him. README.md says "A frog in the pond
  takes charge opposite to the rod's", and so does the Pond lesson. The pad's plus charge is no excuse,
  since it got that through Bruno. A minus rod drives electrons out of all that's joined to the ground.
- **What it did.** "Electrons cross between Bruno and the foil.", and then "Electrons run from the ground
  into Bruno." He reads −8 and "down 52 + weight 40", with his eyes against a pad of +21, and still does
  15 seconds later. With silk, he's +8 under a rod of +72. Moss, put there in his place, ends at −5.

### Bug 3: if the browser's graphics are reset, the cloths, the pads and the pond vanish

- **Input.** Open the page with a GPU in use, and have Chromium lose its canvases and restore them, as it
  does when a graphics driver resets. I used SwiftShader, and sent DevTools' `Browser.crashGpuProcess`.
- **Right answer.** The whole stage comes back, as the rod and the frogs do. The show can't be used
  without seeing where to rub.
- **What it did.** The rod and the frogs are on plain blue, with no wool, silk, pads, bank or pond. Lily
  sits on nothing, and the stage says "Drag the rod to and fro across a cloth". Reset, Big, "Show me"
  and changing the window's height don't bring them back. Changing its width does.

### For the owner to decide

1. **A second finger can't press Pause.** While one finger holds the rod, a tap on Pause, Slow, Forces,
   Marks or Reset does nothing. README.md promises that only of "Fresh cloths", but on a whiteboard
   Pause is what she'd reach for in mid-leap.
2. **Scrolling a phone from the timeline goes back in time.** At 390 by 700, a swipe straight up that
   starts on the timeline scrolls the page, but also pauses the show and opens a replay at that point.
3. **A stray click in a pause moves the rod later, with no sign of it.** Leap, "Show me", pause at 6 s,
   and click the empty sky at (800, 300). The rod stays put. On unpausing it flies there, Pip drops, and
   Lily leaps in his place. A replay is guarded against such a touch, and a pause isn't.
4. **Some keyboards lack the keys.** [ did nothing when it was sent with Option or Ctrl+Alt, which is how
   a German keyboard types it. P did nothing under a Russian layout. The buttons still work.
