# Reviews

## 2027-01-08, at 459b7c1

Points are in the bear's units. Each bug was seen on the page, in Chromium.

### Bugs, worst first

1. **A cut is refused for having "no room to stitch the new edge", when the new edge has plenty.**
   - Input: in Visit 6, drop the rose felt where the hint shows, untrimmed, and sew it on, which leaves 75. Choose
     it, press Trim, and draw from (-46, 662) to (-9, 569). That's in the middle of his tummy, outside the hint's
     solid line and far from every ring.
   - Right answer: the tip falls away, and saves about 2 stitches. The ticket has the patch "at once stitched round
     its new edge", and its other edges are already soundly sewn. README.md does let a cut be refused for want of
     room, but then "the advice says why", and this reason is false.
   - What it did: it said "There'd be no room to stitch the new edge. Try another line.", and cut nothing. The place
     that it crosses out is near (203, 556), on an uncut edge at the far end, mostly hidden by the stitches there.
   - It's common. With the scraps sewn where the hints show, 102 of 253 random snips that cleared the rings were
     refused in Visit 6, and 38 of 185 in Visit 5. Visit 1 has it too: sew the gingham where the hint shows, and cut
     from (-32, 632) to (59, 591). In Visit 20, the untrimmed green felt can't be cut along the hint's own line,
     from (-38, 600) to (30, 412). There the advice is "That cut is too near a hole", and the cross is on an uncut edge.

2. **A cut that's far from every ring is refused as "too near a hole".**
   - Input: in Visit 1, lay the gingham where the hint shows, with its middle at (1, 711), and drag it to (-7, 717).
     It settles at (-7, 714), and "It fits!". Sew it on, choose it, press Trim, and draw from (95, 810) to (-25, 810).
   - Right answer: the tip falls away and saves about 2 stitches, with both holes still mended. The line is 43 units
     from the nearest ring, and trimming "never moves the cloth that's kept", so a ring that was covered still is.
   - What it did: it said "That cut is too near a hole. Keep it clear of the rings.", turned red the upper ring,
     which is 120 units from the line, and cut nothing. Level cuts at y = 780, 785 and 814 are refused too, while
     those at 790, 795, 800 and 805 are allowed, so following the advice can turn a good cut into a refused one.
   - Random snips met this in five of the story's eight visits, once scraps were dropped up to 12 units off the hint.

3. **A scrap that covers just part of a hole's margin can be sewn.** This is minor, and the sentence may be what's wrong.
   - Input: in Visit 1, sew the gingham where the hint shows. Trim it from (14, 765) to (-55, 805), and then from
     (-80, 685) to (80, 685), which crosses the ring of the hole at (3, 664). Unpick it, and sew it on again.
   - Right answer: README.md says "A scrap that covers only part of a hole's margin can't be sewn at all".
   - What it did: it said "It fits! This mends 1 hole with 18 stitches.", and sewed it with its edge 5 units inside
     that ring. No other scrap can mend that hole while this one is there. In Visit 20, the untrimmed green felt is
     sewn over part of the ring at (-20, 713) in the same way.

### For the owner to decide

- **Should one bad value in the visit in hand cost the whole album?** README.md names this gap. With three good
  photos, and minus signs put before the loose scraps' `degrees`, the page starts again at 1961. It says so and keeps
  the text, but offers no way to get the photos back. The same damage in a second try costs only the try. I found
  no way for play itself to write such a save.

### Tried, and found sound

- About 12,000 random cuts that were made on turned patches in twelve visits: no panic, no patch grew by more than
  2 units, no line that missed changed anything, and each save came back as it was.
- The hints' own cuts, on every scrap of forty visits that can be sewn untrimmed. Only the one in bug 1 was refused.
- 1,600 random keys and drags in a second try, with reloads. The spool always agreed with the saved stitches, and the
  visit in hand never changed.
- Full storage, which is reported. A save cut short, and a second lost game, whose text is kept beside the first's.
  Putting a good save back.
- Keys while the album is open, and a cut that ends off the mat. The mat keeps still during a cut in 15 windows, and
  the hint's caption covers no words on 16 phones, with and without a try and a message.
- Emptying the album from another tab. An album that was left open at its second page then shows no photo until
  "Earlier" is pressed, which loses nothing.
