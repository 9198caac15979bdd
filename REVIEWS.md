# Reviews

## 2027-01-08, at dbdf936

**No bug was found.**

I drove the built page in headless Chromium, with mouse, touch and keys, a real clock and Web Audio. Nobody listened, and no real phone or other browser was tried.

- Higher and Lower: the ticket's tunes, with pitches measured from the sound, in the middle of a piece, with Undo and a reload, and on every starter.
- Four songs, each with about 70 random swaps, moves, strokes, Undos, pauses and losses of sound. No child was heard without being drawn shaking, each who shook in a beat was heard in it, and the squad's figures matched my own count.
- The largest song, six verses with every spot painted, which kept time at Sprint. Replays at the edge of the dashed line, tied, and on Repeat. A browser with no audio.
- Two tabs, a verse removed in one during the other's song, Back and Forward, links that were cut short, deleting a piece and getting it back, 300 saved pieces, and storage that's full or blocked.

### For the owner to decide

I saw each of these. None is ruled out, but each could hurt a user.

1. **On a phone, a swipe that starts on a child doesn't scroll, and may swap two children.** At 390 pixels wide, put a finger on Siti and swipe 100 pixels down and 10 to the right. The page stays still, Siti and Dede are swapped, and that's saved. The caption says so, and it's a step of Undo. The same swipe on the caption scrolls. Should a swipe up or down be a scroll?
2. **A failed save is reported only once.** Fill the browser's storage, clear the field and paint. The page says "Your changes couldn't be saved on this device." Dismiss that, paint more and press Higher: nothing warns again, and a reload loses all of that piece. Should the warning stay for as long as the piece is unsaved?
3. **Higher and Lower break the tune's shape at the ends of the scale,** as README.md says. Paint lanes 28, 29 and 30 on beats 1, 2 and 3, and press Higher: the rising B6, C7, D7 becomes C7, D7, C3. Every starter has a part that goes round on every press, so seven presses never move all of it by an octave. Is that what you want?
4. **Higher and Lower can change a song's rhythm where two verses meet.** Paint lane 8 on beat 1 and lane 9 on beat 32, and add a verse. The song has 4 notes. Press Higher on verse 2, and it has 3, since beats 32 and 33 are now both Dede's and make one long note. That follows your rule that notes run across verses, but the ticket says that the rhythm stays. Which should win?

### What's called proved

In a scratch copy I made four slips at once, and all 176 claims were still proved. The tests caught each.

- Repeat forgets who has had her replay, so the same child gets it every time.
- A save or a link leaves out the picture.
- A saved piece is left out of the list that the page reads back.
- A caption that should name two children names a third as well.

README.md now lists these jobs as only tested.
