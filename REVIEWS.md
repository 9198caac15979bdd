# Reviews

The owner has since settled every question in the two reviews of 2027-01-08, and their bugs are fixed. README.md has the rules as they stand.

## 2027-01-08, at dbdf936

**No bug was found.**

I drove the built page in headless Chromium, with mouse, touch and keys, a real clock and Web Audio. Nobody listened, and no real phone or other browser was tried.

- Higher and Lower: the ticket's tunes, with pitches measured from the sound, in the middle of a piece, with Undo and a reload, and on every starter.
- Four songs, each with about 70 random swaps, moves, strokes, Undos, pauses and losses of sound. No child was heard without being drawn shaking, each who shook in a beat was heard in it, and the squad's figures matched my own count.
- The largest song, six verses with every spot painted, which kept time at Sprint. Replays at the edge of the dashed line, tied, and on Repeat. A browser with no audio.
- Two tabs, a verse removed in one during the other's song, Back and Forward, links that were cut short, deleting a piece and getting it back, 300 saved pieces, and storage that's full or blocked.

### For the owner to decide

I saw each of these. None is ruled out, but each could hurt a user.

1. **On a phone, a swipe that starts on a child doesn't scroll, and may swap two children.** At 390 pixels wide, put a finger on Siti and swipe 100 pixels down and 10 to the right. The page stays still, Siti and Dede are swapped, and that's saved. The caption says so, and it's a step of Undo. The same swipe on the caption scrolls. Should a swipe up or down be a scroll?
2. **A failed save is reported only once.** Fill the browser's storage, clear the field and paint. The page says "Your changes couldn't be saved on this device." Dismiss that, paint more and press Higher: nothing warns again, and a reload loses all of that piece. Should the warning stay for as long as the piece is unsaved?
3. **Higher and Lower break the tune's shape at the ends of the scale,** as README.md says. Paint lanes 28, 29 and 30 on beats 1, 2 and 3, and press Higher: the rising B6, C7, D7 becomes C7, D7, C3. Every starter has a part that goes round on every press, so seven presses never move all of it by an octave. Is that what you want?
4. **Higher and Lower can change a song's rhythm where two verses meet.** Paint lane 8 on beat 1 and lane 9 on beat 32, and add a verse. The song has 4 notes. Press Higher on verse 2, and it has 3, since beats 32 and 33 are now both Dede's and make one long note. That follows your rule that notes run across verses, but the ticket says that the rhythm stays. Which should win?

### What's called proved

In a scratch copy I made four slips at once, and all 176 claims were still proved. The tests caught each.

- Repeat forgets who has had her replay, so the same child gets it every time.
- A save or a link leaves out the picture.
- A saved piece is left out of the list that the page reads back.
- A caption that should name two children names a third as well.

README.md now lists these jobs as only tested.

## 2027-01-08, at 22ab1a6

**Two bugs were found.** Neither gives a wrong note or a wrong figure.

I looked where the review above didn't, in headless Chromium, and saw both bugs in the release build too. Touch was emulated, and nobody listened. These showed no other bug:

- Fifteen screen sizes, from 320 to 1920 pixels wide, with buttons pressed again and again in one place. Long presses, double clicks, other mouse buttons, a held Space, Caps Lock and a Russian keyboard.
- Links that are mangled, escaped, huge or behind a query. The real clipboard, a refused one, and a site that isn't HTTPS. A tab that's frozen, or brought back by Back, after another has painted.
- Clashes and Bu Ratna's advice, against trying every swap, on 60 random pictures and lineups. Sorting the squad by each column.
- A note played across a change of pace and a pause, at 30 to 240 frames a second: its replay had just as many knocks. 25 sweeps on Repeat kept time.

### Bugs

1. **On a phone that's held sideways, the page gets stuck at the field, and trying to scroll paints on the picture.**
   - Input: open the page at 844 by 390, with touch. Flick up gently from the toolbar, 160 pixels in 200 ms, which scrolls it by 273. Then swipe up or down, to reach Higher or Play.
   - Right: there's always somewhere that a finger can scroll from. The tickets say that everything works on phones, and Play, Undo, the caption and the coach's panel are all off the screen here.
   - Seen: the children and the field fill the screen. Of 42 swipes spread over it, the only ones that scrolled began in the 8-pixel margins beside the children. Those on the field painted over the fish, which was saved. At 844 by 340, which allows for a browser's bar, and scrolled to 355 by script, none of the 42 scrolled. A reload comes back to the same place, with the stray paint and nothing to Undo.
2. **"At last!" announces a child who isn't coming in.**
   - Input: clear the field, paint lane 8 on beat 25, and lane 12 on beat 27 and on beats 30 to 32. Press Play.
   - Right: on beat 30, Tuti begins her second note, and Siti has been still since beat 25. So the caption shouldn't change to say that Siti comes in. It has to be true of what's played.
   - Seen: beat 25 announces Siti, and beat 27 Tuti. On beat 30 it changes back to "Siti comes in, after standing ready for 24 beats!", and stays so to the end, while only Tuti shakes.

### For the owner to decide

I saw each of these too. The four questions above are still open.

1. **A link that's opened during a replay is hidden behind it.** Paint lane 8 on beats 25 to 32, and play. As Siti's replay begins, paste a friend's link into that tab. The old piece's close-up covers the new picture for 18 seconds, unless it's skipped. Should a link end a replay, as a starter or one of My other pieces does?
2. **A double click on Skip replay paints.** Play the fish, and double-click Skip replay at 1280 by 800. The second click paints lane 29 on beat 2, and that's saved. It's a step of Undo. Should the field ignore a click just after the close-up goes?
3. **On Repeat, a change of pace gives a child a second turn.** Paint lane 8 on beat 25 and lane 12 on beat 27, and play on Repeat. The replays are Tuti's and then Siti's. Press Sprint early in the second sweep, and they're Tuti's, Tuti's and Siti's. README.md says that a note that stays the same is replayed only once. Is it the same note at another pace?
4. **On a slow device, the tune drags and its rhythm is uneven.** With the processor slowed six times, and no GPU, the fish's beats at Sprint took from about 230 to 420 ms, in place of 240. Nothing was skipped. Is that the right trade on an old phone?
5. **Undo can move from under the finger.** At 390 pixels wide, add a verse, remove it, and tap Undo twice in the same place. The first tap brings back Play song, which pushes the tools down, so the second lands on a paint color. Should the tools keep their place?
