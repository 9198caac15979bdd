# Thirty Children, One Tune

This page turns a drawing into music. Thirty schoolchildren stand along a sports field, each with an angklung, the West Javanese bamboo instrument that's shaken to sound one note. You paint across their lanes, and they play the picture. Then you coach: swap two children, and the same picture plays another tune. The page synthesizes all of its sound, and keeps your pieces in the browser.

It's written in Stet, whose pages are experimental, and it has been tried only in Chromium.

## Play a first tune

You need Stet, and Node 22.15 or later. Run this in the project's folder, and open the address that it prints.

    stet run --watch

1. Press **Clear field** to put the fish away. Each child has a lane below her, and time runs down the field for 32 beats. Each stripe in the grass is four beats.
2. **Paint** by dragging down Siti's lane from the top of the first stripe to its bottom, without going past it. Do the same in Dede's lane, next to hers. Their C4 and D4 rub together, so the tune panel counts "4 clashes".
3. Click once in Tuti's lane, anywhere below the dashed line.
4. Press **Play**. Siti and Dede shake together. When the playhead reaches Tuti's note, the caption says "At last!", and at the end she's replayed in slow motion. Wait for "Full time", when the leaders and the squad's table show everybody's figures.
5. **Coach** by clicking Dede and then Rina. The paint stays where it is, Rina's E4 takes the place of the D4, and the panel says "Pure harmony!" Press **Play** to hear it.

Next, choose the fish, the bicycle, the kite or the mountains, and take the swaps that Bu Ratna, the assistant coach, suggests. **Add verse** keeps a lineup as part of a song, the link button shares your piece, and the ⓘ button lists the keys.

## What is proved, and what is only tested

    stet prove --thorough             # proves the claims
    stet test --thorough --scripts    # runs the tests, which need Chromium and Python
    stet release                      # writes the site to site/dist

Each subject below begins with what is proved, for every input. **Count its bulleted rules as only tested,** unless they say otherwise.

The proofs cover the functions that decide things, and only calls of them that return. **The page around those functions is always only tested.** No proof shows that a click, drag or key asks for the right thing, that a function is given the right piece, verse and time, or that its answer reaches the screen, the speakers or the browser's storage.

Most page tests listen at the `Speaker` port. Those in test/listening record what the built page plays through Chromium's Web Audio, and compare its pitch, timing, loudness and side with the children on the screen. Their clock is made up, so they say nothing of a real device's delay. Touch is emulated, and storage and the clipboard are made to refuse. Whether the sound is warm and hollow isn't tested, and nobody has yet judged it by ear.

## The rules

A *piece* is a picture and its verses, and a *verse* is a lineup of the children. A note is a quick run of *knocks* of bamboo. A *sweep* is one playing of a verse, or of a whole song, and its *record* lists who played on each beat. The page is drawn and sounded a *frame* at a time.

### Sound

**It's proved** that each child keeps one pitch forever, and that no two children share one. A frame has knocks only for the children who are shaking in it. Each comes at its right moment, and none is left out or turned down to nothing. A knock's sound is made for the child who knocked, though that proof relies on Stet's experimental model of a page. For the first year that the page is open, a frame's sound is timed to start within about 50 ms, and to end 15 ms inside the limit on delay below.

- The tuning is the do-re-mi scale of school angklung sets, from C3 to D7. A child's sound is at her own pitch, and is reused only for her. Colors all sound the same.
- A child is heard all through a shake, and is silent between shakes.
- Apart from the device's own delay, sound follows a shake by at most 70 ms at 60 frames a second, even with all thirty playing. After a slow frame, which is one of over 20 ms, it's at most that frame's length more.
- After 150 ms, every knock has faded to under 5% of its peak. The listening tests allow the 70 ms of delay and those 150 ms after a shake, and then expect silence, which is under 0.3% of full scale. One of them allows 250 ms in place of 150, because it has a low knock at the very end of a beat.
- While no piece is sounding, a child gives a short warm-up shake when she's picked or her lane is painted.

### When the browser holds sound back

**It's proved** that once sound is known to be held back, nobody shakes, no beat is counted, and a piece or a replay waits where it is. Only sound, or your choice to do without it, ends the wait.

- The page notices when sound is held back, and treats a browser that has no audio in the same way. No knock is saved up for later, and a warm-up that can't be heard within 200 ms is dropped. Painting and swapping always work.
- After a second of waiting, the page says beside the caption that sound is blocked, and offers **Watch without sound**. The children then shake silently, and "No sound" is shown until sound comes or the page is reloaded. The choice outlasts Back to the start.

### Painting and playing

**It's proved** that on each beat, just the children who have paint in their lanes as it begins shake. So new paint, a new lineup or another verse takes effect at the next beat, and a swapped child finishes her beat. A child's consecutive beats make one unbroken note. Pausing stills everybody, and no piece ends before its last beat.

- A stroke lands where you draw it, the beats keep time, and the piece does end.
- The playhead lights no bare grass, even after a swap.
- Space plays or pauses, unless a menu is open or the keys have moved to a button. Hiding the tab pauses the piece.

### Coaching

**It's proved** that every lineup has each child just once, and that a swap trades two children's parts and changes nobody else's. No swap or new lineup changes the picture or another verse. **Higher** gives each lane to the child with the next note up, and **Lower** to the one with the next note down, so each part keeps its rhythm. Bare lanes change too, so later paint moves with the rest. One part has to go round, so Higher turns D7 into C3, and Lower turns C3 into D7. The check for whether that part has any notes is exact. Either move and then the other gives back the same lineup.

- You swap two children by clicking both, or by dragging one onto the other, even in the middle of a piece. A drag that stays in the child's own lane counts as a click. Shuffle changes only the lineup.
- A press of Higher or Lower is a change of lineup like any other: it calls off a half-made swap, is saved, and is a step of Undo. Neither button is ever disabled. The caption says when the part that goes round has paint, as it has in every starter.
- Seven presses make an octave for each part that hasn't gone round, and thirty bring the tune back. Where two verses meet, a press can split a held note in two, or join two notes into one.
- Two notes clash if they're a whole tone apart, or a semitone or a tritone apart in any octave. The tune panel and the verses' buttons count the clashes.
- Bu Ratna finds a swap that leaves fewer clashes whenever there is one. That it leaves the smaller number that she names is checked on every call.

### Verses and songs

**It's proved** that a piece always has one to six verses. **Add verse** puts a copy just after the verse on show, **Earlier** and **Later** move it, and **Remove verse** removes it. None of them changes any paint or another lineup. A song plays each verse's 32 beats in order, with that verse's lineup, and no beat is skipped or played twice. A note runs on from one verse into the next, and Repeat keeps the number of verses.

- Coaching, the tune panel and Play concern the verse on show. A verse that you add or move is shown, and after a removal the next one is, or else the last. A button that can't apply is disabled.
- Adding, moving or removing a verse is saved and is a step of Undo, even a move past a verse that's just like it. Choosing a verse is neither, and changes nothing in the piece.
- **Play song** starts afresh, and plays every verse without a gap. It's one sweep, so waits run across its verses too. The children are seen and heard in their new lanes as a verse begins, and don't slide there.
- Until a song's full time, which comes after its replay, the verse on show follows the playhead, and the verse controls are disabled.
- Back to the start ends a song and shows verse 1, even at the song's full time. After a sweep of one verse, it keeps that verse. Until full time, going to another piece or changing the number of verses ends a song in the same way.

### Statistics

**It's proved** that the record is what was played. A beat counts as it begins, every child who's credited with it knocks before it ends, and nobody else shakes in it. Only playing adds to the record, and no earlier beat is rewritten. Pauses, warm-ups and replays leave it alone, and each new sweep wipes it, on Repeat too.

It's also proved that playing time, note counts, longest waits, partnerships and best partners are true of the record. A wait counts even if it never ends in a note. A leaderboard has everyone who has a score, once, best first, and counts its ties exactly. In a tie, the lower note comes first, or is the best partner.

- Back to the start wipes the record too.

### Captions

**It's proved** that the commentator gives the true leader and figure as of the beat that the heading names, and never calls a tie a lead. "Last time round" gives the previous sweep's full-time result, for just the first eight beats. Once a child's first note has begun past the dashed line, and not before, "At last!" names the one who came in most recently, or the lower in a tie, with her true wait. It turns to a child only on the beat of her first note, and stays with her even if she plays again.

- The commentator turns to the boards after beats 6, 13 and 20 of every verse, and counts from the song's start. A later verse's first five beats are headed "Verse 2", and so on.
- "Last time round" is shown in every sweep that Repeat begins, and in none that Play does.
- "At last!" is shown on the very beat that the child comes in.
- A coaching caption covers any other for a while.
- The rest of the captions' words are true, and a list of names has nobody extra in it.

### Replays

**It's proved** that a child earns a replay just if her only note began in the sweep's last eight beats. With Repeat off, the sweep ends in the replay of the longest wait, and any of them can be asked for at full time. Only that child shakes in a replay, and it goes through her whole note unless you cut it short.

- The dashed line marks those eight beats, after a wait of 24. In a song, only the last verse shows its line.
- The replay comes at the end, one to a sweep, since until then a second note could cost the child hers. On Repeat the children take turns, and a note that stays the same is replayed only once. At another pace it isn't the same, and may be replayed again.
- A replay shows the child in close-up, slows down until each knock is heard apart, and does end. That it never runs backward is checked on every call.
- Skipping, painting or erasing ends a replay. So does a starter, Clear field, one of My other pieces, or an Undo or Redo that changes the picture. A link doesn't.
- Skipping never changes the piece. For half a second after **Skip replay** is pressed, a press where the button was neither paints nor erases, even if it goes on to drag. If a finger pressed the button from just outside it, that place is 16 pixels larger all round.

### Saving, links and Undo

**It's proved** that in the list of saved pieces, a save replaces only the piece that it was made from, and deleting removes only the one that's named. Neither touches a look-alike, or a version that has changed meanwhile. Opening a piece adds and removes none.

- Each piece has its own id, which it keeps through starters, links, Undo, reloads and other tabs. So a saved piece stays until you change or delete that very piece.
- A starter or Clear field begins a new piece whose one verse is the lineup on show. Every link opens as a friend's piece, even your own. Either kind is saved once you change its paint or verses, beside yours and never in its place. A stroke is saved as it ends.
- Saves and links hold the whole picture and every verse, and they all read back. A piece opens at verse 1, and one from before there were verses opens as one verse. A link that's cut short anywhere is refused.
- The page opens with the piece that was saved last, and **My other pieces** has the rest. Going back to a saved piece, from that menu or by Undo or Redo, counts as saving it.
- Any of My other pieces can be deleted, after a confirmation that shows its picture and each verse's lineup.
- Undo goes back up to 200 steps, and opening another piece is one of them. It shows the verse that was on show before the step, and Redo shows the one after.

### Other tabs, and storage that refuses

**It's proved** that joining a refused change with another tab's loses no version that either has made.

- Tabs that show the same piece follow each other's changes, and Undo stops at another tab's change. Each tab keeps its own verse number, or else shows the last.
- A tab that's showing a deleted piece keeps it on the field, unsaved until it's changed. A piece isn't deleted if another tab changes it while you're being asked.
- While storage has refused any change of yours, because it's full or blocked, the page says **Not saved** under the field, and that a link will keep the piece. That can't be dismissed, and stays if you go to another piece. A deletion counts as a change, but opening a piece doesn't. The first refusal also brings a warning that can be dismissed, which is seen wherever the page is scrolled to.
- Everything goes on working after a refusal. Each later save tries again with all that was refused, and takes in other tabs' changes without leaving copies. If both tabs have changed the same piece, both versions are kept.

### Touch

Nothing about touch is proved.

- A finger on the field paints, in any direction, and never scrolls. On any screen from 320 by 320 up, there's always a place of 44 by 44 pixels to scroll from. Where the field could fill the screen, as on a phone that's held sideways, that's a margin on its right. Scrolling never changes the piece.
- A finger that sets off from a child more up or down than sideways scrolls the page, and picks or swaps nobody. Any other drags her. Its first few pixels decide, wherever it goes next, and a tap that slips too little to scroll is still a tap. A mouse drags in any direction.

## The code

The page is in site/src, and begins at app.stet.

- **rules/** has the plain types and functions, with most of the claims. Start at frame.stet, which both the drawing and the sound come from. Undo's steps are in steps.stet, and the list of saved pieces is in shelf.stet.
- **sound/** makes a knock, mixes the knocks, and plays them through Web Audio.
- **studio.stet** holds the piece on the field, and every change to it is made there.
- **saving.stet** does all the reading and writing of storage, and **sharing.stet** makes and opens links.
- **broadcast.stet** runs the show. The compiler checks that only it sends knocks to the speaker, and that only the speaker uses the browser's audio (package.stet).
- **painting.stet** turns the pointer and the arrow keys into strokes, in the color that **brush.stet** holds.
- **gesture.stet** decides whether a press on a child is a click, a swap or a scroll. **coaching.stet** makes the swaps and moves the tune, and **keys.stet** has the shortcuts.
- **views/** has the markup, with each file's styles beside it.

Tests are beside the file that they're about. Those that span several are in songs.tests, tabs.tests and scrolling.tests, and model.tests compares random sessions with a model of saving and Undo. They share helpers.tests and saving_helpers.tests, which count lanes and beats from 0. A spec function or a model is kept apart from the code that it checks, however alike they look.

The page uses Stet's look, icons, data table, undo history, dialog, menus, toasts, tooltips, shortcuts and list keys. From extra/sortable it takes only `dragging`, because a sortable list shifts every row between two places, and a substitution has to move just two children. On a phone, children can be chosen from a plain `<select>`, which brings up the phone's own picker. The verses are the look's segmented buttons and not widgets/tabs, since a verse has no one panel: it changes the lineup, the tune and the squad. The squad stays a table on a phone, because the data table's cards would make it ten screens long.
