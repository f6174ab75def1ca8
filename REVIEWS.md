# Reviews

## 2027-01-08, at 459b7c1

Points are in the bear's units. Each bug was seen on the page, in Chromium.

### Bugs, worst first

1. **A cut is refused for having "no room to stitch the new edge", when the new edge has plenty.**
   - Input: in Visit 6, drop the rose felt where the hint shows, untrimmed, and sew it on, which leaves 75. Choose
     it, press Trim, and draw from (-46, 662) to (-9, 569). That's in the middle of his tummy, outside the hint's
     solid line and far from every ring.
   - Right answer: the tip falls away, and saves about 2 stitches. The ticket has the patch "at once stitched round
     its new edge", and its other edges are already soundly sewn. README.md does let a cut be refused for want of
     room, but then "the advice says why", and this reason is false.
   - What it did: it said "There'd be no room to stitch the new edge. Try another line.", and cut nothing. The place
     that it crosses out is near (203, 556), on an uncut edge at the far end, mostly hidden by the stitches there.
   - It's common. With the scraps sewn where the hints show, 102 of 253 random snips that cleared the rings were
     refused in Visit 6, and 38 of 185 in Visit 5. Visit 1 has it too: sew the gingham where the hint shows, and cut
     from (-32, 632) to (59, 591). In Visit 20, the untrimmed green felt can't be cut along the hint's own line,
     from (-38, 600) to (30, 412). There the advice is "That cut is too near a hole", and the cross is on an uncut edge.

2. **A cut that's far from every ring is refused as "too near a hole".**
   - Input: in Visit 1, lay the gingham where the hint shows, with its middle at (1, 711), and drag it to (-7, 717).
     It settles at (-7, 714), and "It fits!". Sew it on, choose it, press Trim, and draw from (95, 810) to (-25, 810).
   - Right answer: the tip falls away and saves about 2 stitches, with both holes still mended. The line is 43 units
     from the nearest ring, and trimming "never moves the cloth that's kept", so a ring that was covered still is.
   - What it did: it said "That cut is too near a hole. Keep it clear of the rings.", turned red the upper ring,
     which is 120 units from the line, and cut nothing. Level cuts at y = 780, 785 and 814 are refused too, while
     those at 790, 795, 800 and 805 are allowed, so following the advice can turn a good cut into a refused one.
   - Random snips met this in five of the story's eight visits, once scraps were dropped up to 12 units off the hint.

3. **A scrap that covers just part of a hole's margin can be sewn.** This is minor, and the sentence may be what's wrong.
   - Input: in Visit 1, sew the gingham where the hint shows. Trim it from (14, 765) to (-55, 805), and then from
     (-80, 685) to (80, 685), which crosses the ring of the hole at (3, 664). Unpick it, and sew it on again.
   - Right answer: README.md says "A scrap that covers only part of a hole's margin can't be sewn at all".
   - What it did: it said "It fits! This mends 1 hole with 18 stitches.", and sewed it with its edge 5 units inside
     that ring. No other scrap can mend that hole while this one is there. In Visit 20, the untrimmed green felt is
     sewn over part of the ring at (-20, 713) in the same way.

### For the owner to decide

- **Should one bad value in the visit in hand cost the whole album?** README.md names this gap. With three good
  photos, and minus signs put before the loose scraps' `degrees`, the page starts again at 1961. It says so and keeps
  the text, but offers no way to get the photos back. The same damage in a second try costs only the try. I found
  no way for play itself to write such a save.

### Tried, and found sound

- About 12,000 random cuts that were made on turned patches in twelve visits: no panic, no patch grew by more than
  2 units, no line that missed changed anything, and each save came back as it was.
- The hints' own cuts, on every scrap of forty visits that can be sewn untrimmed. Only the one in bug 1 was refused.
- 1,600 random keys and drags in a second try, with reloads. The spool always agreed with the saved stitches, and the
  visit in hand never changed.
- Full storage, which is reported. A save cut short, and a second lost game, whose text is kept beside the first's.
  Putting a good save back.
- Keys while the album is open, and a cut that ends off the mat. The mat keeps still during a cut in 15 windows, and
  the hint's caption covers no words on 16 phones, with and without a try and a message.
- Emptying the album from another tab. An album that was left open at its second page then shows no photo until
  "Earlier" is pressed, which loses nothing.

## 2027-01-08, at 707951c

This looked where the review above didn't: presses that are repeated, the focus, a slow device, and old saves. Each
bug was seen on the built page, in Chromium. The code hasn't changed since that review, so its three bugs stand.

### Bugs, worst first

1. **On a slow phone, a double tap on "Return to 1979" wipes the visit in hand.**
   - Input: a touch screen of 390 by 800, at 3 pixels to the CSS pixel. In Visit 4, sew the first hint's patch, which
     leaves 67 of 106. Try 1961 again, mend it and send him home. With the CPU slowed four times, tap twice at
     (65, 710), which is on "Return to 1979", 150 ms apart.
   - Right answer: 4 of 9 holes mended, and 67 left. README.md says "However a try ends, every other visit's own work
     is as it was left, including the visit in hand."
   - What it did: the second tap pressed "Start this visit over", which is under the card's button. Visit 4 came back
     with 0 of 9 mended and 106 left, and was saved so, with no message. Undo is offered, but not after a reload. At
     (107, 710), the middle of the button, the second tap pressed Undo, which took the patch off.
   - It happened in each run where the page took over half a second to handle the second tap, and in none where it
     was quicker. At 3 pixels that needed no slowing, on a machine with no GPU. It hasn't been tried on a real phone.

2. **Pressing the Undo button three times from the keyboard ends the visit.**
   - Input: in Visit 1, sew both scraps where the hints show, and unpick the gingham. Tab to Undo, and press Enter
     three times. Space does the same, and so does any pace from 150 to 600 ms.
   - Right answer: three steps are undone, and it's still 1961. The player never left the Undo button.
   - What it did: the first press put the patch back, and the focus jumped to "Send him home". The second opened the
     card, and the third pressed "3 years later…". It's now Visit 2, the album has a photo of 63 stitches, and Undo
     is disabled. The only way back to 1961 is a second try, from nothing.

3. **The bear vanishes when the browser resets its graphics, and playing on doesn't bring him back.**
   - Input: open Visit 2 with an accelerated canvas, and end the GPU process, by DevTools' `Browser.crashGpuProcess`.
     That stands in for a driver's reset. The browser restores both canvases, and sends them `contextrestored`.
   - Right answer: the mat is painted again as it was.
   - What it did: the mat was empty. The next move brought back the scraps, the rings and his mouth, but no bear, holes
     or old patches, even after a patch was sewn. Resizing the window brought him back, and no work was lost.

4. **A photo from the first version's save can show fewer stitches than its caption.** This is minor and rare.
   - Input: a save made by the rules at 58e9f63, which didn't save stitches. In Visit 1, the felt is at (-78, 495)
     with `degrees` 350, and the gingham is at (0, 712) with 359, both untrimmed. Open it now, and open the album.
   - Right answer: 63 bright stitches. README.md says that those in a photo "are just those that were charged for".
   - What it did: it drew 62 over "1961 · 63 stitches", with no message. That was so for 2 of 200 such photos.

### For the owner to decide

- **Should the tools be in view in a low laptop window?** Above 512 high the phone's layout ends, and the other needs
  about 620. At 1280 by 560, every tool is below the window's foot. Rolling the wheel to reach "Sew it on", with the
  pointer still on the mat, doesn't scroll. It turns the scrap, and three notches took Visit 1's felt out of its fit.
  README.md promises nothing for such a window.

### Tried, and found sound

- On the page: storage that's blocked, and storage that's full and then has room again, with a second tab open. Going
  Back to a tab after another had finished the visit. Caps Lock. An album of 99 photos, where a key takes 33 ms.
- 1,350 random steps with two fingers, keys and turning the phone. The stitches drawn always matched the spool, and a
  reload kept the counts. In 15 windows, "Empty the album" is never under the button that asks for it.
- By the rules alone: each of the first 300 visits has all its holes, and any two of its hints' patches can be sewn in
  either order. About 10,000 patches, laid and cut at random in sixteen visits, each came back from a save as it was
  and had all its stitches in its photo. None joined two parts of him, though an edge can overhang him by 11 units.
