# Reviews

## 2027-01-08, of 7c07d60

Places are in the stage's units, 1200 by 680. The bank ends at x = 500, and the rod's place is its center's.

**Tried** on the built page, in Chromium: the ticket's six cases; "Fresh cloths" twice, in a pause, and
with stepping back and "Try from here"; the timeline after five minutes; the Cling, Foil and Pond lessons
by hand; one to three frogs in the pond; lowering the rod slowly and fast all along the stage; and
windows from 320 to 1920 wide. On the rules alone, 2,000 random shows and 288 scripted ones gave no
panic. I saw no proved rule broken. I didn't try touch, or any other browser.

### Bug: a frog in the pond takes the rod's own sign, if it touches another frog there

- **Input.** On a new page, drag Moss into the pond at x = 645, and Bruno beside it at x = 560, so that
  they touch. Drag Pip out of the way, to x = 60. Fill the rod on the wool (−72), take it to (450, 235),
  lower it slowly to (450, 330), and leave it. The rod touches nothing, and no frog takes off.
- **Right answer.** Moss is positive, or at the least not negative. Both frogs stand in the grounded
  pond, so the rod drives electrons out of both. SPEC.md has the rod draw opposite charge, and the Pond
  lesson teaches that a grounded frog gets "charge opposite to the rod's". The page agrees when Moss is
  alone at 645 (+1, "up 20"), or at 660, just clear of Bruno (+1, "up 15").
- **What it did.** It says "Electrons run from the ground into Moss." Moss reads −1 and "down 9 +
  weight 30", and still does 15 seconds later. So the class sees a minus rod draw electrons out of the
  ground, and repel a grounded frog. It's the same with the rod at y = 300 or 315. With silk, Moss is +1
  under a rod of +72. With Bruno, Pip and Moss at 560, 645 and 730, Moss is −2, and Ground reads 0.

### For the owner to decide

README.md allows each of these.

1. **A frog can be hurled across the stage without "shoots away".** On a new page, fill the rod on the
   wool, and bring it down from (550, 230) to the ground in one second. Moss flies to the top left
   corner. The lines are "Moss slips off the rod." and "Moss takes 19 electrons from the rod.", and none
   says that like charges repel. A frog that's thrown while it isn't clinging gets no line for the throw.
2. **One key loses the timeline.** R, which is next to T and E, empties it at once, even in a replay. So
   does "Show me". Nothing asks first, and nothing brings it back.
3. **"Fresh cloths" puts the cloths' marks in the pond.** Fill the rod on the wool, and press C. The pond,
   which nothing has touched, shows 72 plus marks, and they pull on nothing. If the rod is then laid in
   the pond, the marks go, so the class never sees the rod's electrons arrive there.
4. **Frogs may still be moving long after the rod has stopped.** In 2 of the 288 scripted shows, frogs
   moved 23 to 71 units between 15 and 25 seconds after it did. None had the endless hopping that
   README.md also names.
