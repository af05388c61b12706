# Reviews

## 2027-01-08, of a3cb9f2

### What I tried

- The page, in test tabs and in Chromium with real mouse and key events, in eight window sizes. I crossed the pause with held presses, puffs, the question, a second tab and a lost GPU. I also tried a hidden tab, double clicks, full storage and an unreadable shelf.
- 2,100 random sessions at the bench, of 14 moves each. None panicked, and every piece read back from its saved text exactly.
- 1,500 of the gaffer's pieces in a row. Each got its right name, with no mishap.
- The recipes for a plate and a cup, Open held for a long time, and long thin necks that might pass for gourds. All were as README.md says.

I found nothing against the three rules in SPEC.md. The GPU was a software one.

### Bugs, worst first

**1. Dragging the controls' scrollbar cuts the piece, and doesn't scroll.**

- Input: use a mouse in a window of 683 by 330, which is about a 1366-pixel laptop at 200% zoom. The controls get a scrollbar, and Shelve and Gather are out of sight. Press Try it yourself, hold B for 3 seconds, pick Cut, and press Pause. Then drag the scrollbar's thumb to the right, from x = 330.
- Right: the controls scroll, and the bubble stays sealed and paused. A scrollbar isn't a press of a tool, and it's the way that the page shows to reach Shelve.
- Seen: nothing scrolled, the pause ended, and the bubble was cut open, with 871 of its 2,402 g on the floor. A sideways wheel does scroll. The test tabs' pictures show no scrollbar, so I saw this in Chromium against `stet run`.

**2. A press of Cut or Punty that's still held is used again on the next gather.**

- Input: pick Cut, hold F, and click Gather a second later. Or pick Punty, hold F, click Shelve 2 seconds later, and keep holding until the next gather comes.
- Right: a whole, sealed gather on the pipe. Gather "starts over", and each of these tools acts once for a press. Punty with Gather already does this, and is tested.
- Seen: with Cut, the new gather arrives open, with 501 g of offcuts. With Punty, it arrives on the punty, with 1,901 of its 2,402 g broken off.

**3. A paused puff is blown into the next gather, which is then saved as the visitor's work.**

- Input: tap Blow, and press P 0.2 seconds later. Wait 20 seconds, press Gather, and leave for 100.
- Right: nothing is saved, as happens with the same steps and no pause. The puff was for the piece that was discarded, and nobody has touched the new one.
- Seen: Blow lights up on the new gather, and a lump is saved. It takes one of the seven places, and only leaves when someone agrees to replace it. Gather within half a second of a tap does the same with no pause.

**4. Letting go of the space bar on Blow ends a pause.**

- Input: give Blow the focus, hold the space bar, press P a second later, and then let go of the space bar.
- Right: it stays paused. TICKET.md and README.md say that a press that was already held doesn't end a pause, and that's so for B, Enter, the mouse and a finger.
- Seen: no breath while the space bar was held. Letting go ended the pause and gave a puff.

### For the owner to decide

- **Should a pause run out after 90 seconds, even if that destroys the piece?** With seven pieces shelved, I blew a bubble and paused. At 92 seconds it was gone, though the advice had only said "Press P or Resume to go on." README.md gives this as a limit, but the ticket gives a pause no end, and says that a piece comes out of one as it went in. A gaffer's piece is discarded too, if you picked a tool during the pause.
- **Does aiming with the pointer count as being at the controls?** I paused a bubble and moved the pointer over it every second, as a guide might. The gaffer still took it at 90 seconds. Aiming with Q or E does count.
- **Should a reheat wait whenever the glass does?** It waits out a pause, but runs out in a hidden tab or behind the question. Reheat, Shelve and then "Not now" four seconds later left the glass at 790 °C, where a whole reheat gave 930.
- **Should a stuck key keep the gaffer away for good?** With F held down, he hadn't come after 200 seconds. README.md allows that.
- **Should a shelf that can't be read get a warning?** With one unknown name among three saved pieces, as an older page would find, nothing was said, and the next Shelve left just the new piece. The old text stays in storage as "shelf.unread", but the page can't bring it back. Likewise, a tab that hadn't heard another's save wrote over it, which you've accepted as a limit.
- **Should the figures lie over the glass on a short phone?** At 390 by 664, a bubble blown for 3 seconds is behind "Piece" and "Offcuts", which are then hard to read.

## 2027-01-08, a second look, of ab5b4fa

The code hasn't changed since the review above, so its bugs and questions stand, and the numbers here go on from its four.

### What I tried

- In Chromium against `stet run`: two fingers, slow frames, a button let go outside the window, keys with a slider focused or Caps Lock on, blocked and full storage, and high contrast. Every control could be reached in 120 window sizes over 500 pixels high.
- The question, with stray keys, a held Enter and double clicks. In 16 window sizes, "Replace it" never lay over the button that asks.
- 3,000 random sessions at the bench with tools held for up to 90 seconds, and 24,000 with holds of up to 10. None panicked or hung. I then drew some of the oddest shapes on the page.

I found nothing against the three rules in SPEC.md. The GPU was a software one, and the touches were emulated. For bugs 5 and 6, I turned off its drawing to get a normal frame rate.

### Bugs, worst first

**5. A double click on "Not now" cuts the piece that was being kept.**

- Input: with seven pieces shelved, in a window of 1280 by 720, press Try it yourself, hold B for 3 seconds, pick Cut, and press Shelve. Double-click "Not now".
- Right: the question closes, and the bubble is whole. Both clicks were meant for the button, and a visitor who answers no keeps their piece.
- Seen: the bubble was cut open, with 98 g on the floor. On a phone of 390 by 800, a double tap cut off 642 g. With Punty picked, it broke off 1,761 of the 2,402 g. None of these can be undone.

**6. While one finger holds Blow or a tool, another can't press Pause.**

- Input: on a touch screen of 1024 by 768 or 390 by 800, hold Blow with one finger, and tap Pause with another.
- Right: it pauses, as P does while B is held in TICKET.md's case 5. A touch screen has no P.
- Seen: nothing paused, and the wall thinned from 12.4 to 4.7 mm in the next 2 seconds. With a finger on the glass, taps on Pause, Reheat, Ruby, Cut, Shelve and Gather were all ignored too, though Blow and Spin did take a second finger.

**7. Flattening a pinched end crumples it into sharp-cornered blocks.**

- Input: press Try it yourself, and hold B for 2 seconds. Press E twice, and hold F for 5 seconds with Torch, 5 with Pinch and 10 with Flatten.
- Right: a smooth piece with a flat foot, since "Flatten makes a foot". The pinch had left a round knob.
- Seen: the knob became two angular wedges, with a spike back into the hollow, and the end came no nearer to the pipe. Shelved, it stands on a faceted block, with a dark peg inside. At the bench, that wall measures 13 cm thick, where the tests call 8 the most that's sensible.
- Of 972 variations on these steps, 67 passed 8 cm. So did 19 of the 24,000 short sessions, by over a centimeter. A plate that's flattened on the punty through 75 seconds of reheats grows such a block too, right through the paddle.

**8. On a slow screen, most clicks of Cut are lost, and Reheat does nothing.**

- Input: open the page on a software GPU, at 1280 by 720, which gave 1.3 frames a second. Pick Cut, and click the gather for a tenth of a second. On a fresh gather, press Reheat.
- Right: one offcut for the click, and hotter glass after the reheat, however jerkily they're drawn. README.md counts on the studio running "at one frame a second".
- Seen: none of ten clicks cut, though a press of 2 seconds did. At 800 by 500, with 2 to 3 frames a second, one of ten cut. Hottest never rose after Reheat, in either window. Test tabs don't show this: at 2 frames a second, ten taps of F all cut.

### For the owner to decide

- **Should Spin go on from where the gaffer had it?** While he spun a plate with the slider at 100, I pressed D, which is "Spin faster", and it fell to 30.
- **Should one Reheat always soften the piece?** README.md says that it "softens all of it". A gather or a small bubble that had been left for 80 seconds still read "set" after one, and needed a second.
- **Should the warning about a failed save cover the controls?** With storage full or blocked, it lies over Blow, Reheat and the colors at 1280 by 720. It was still there 100 seconds later, after the gaffer had come back, so the next visitor would meet it.
- **Does high contrast matter?** With forced colors on, all seven colors are blank white buttons, and the chosen tool's name is pale yellow on white.
