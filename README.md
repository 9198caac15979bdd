# Thirty Children, One Tune

Thirty schoolchildren stand along a sports field, each with an angklung, the West Javanese bamboo instrument that's shaken to sound one note. You paint across their lanes, and they play the picture. The page synthesizes all of its sound.

- **Paint** by dragging on the field, or start from the fish, the bicycle, the kite or the mountains. Press **Play**, and the playhead sweeps down 32 beats.
- **Coach** by clicking two children, or dragging one onto another, even in the middle of a piece. The picture stays, and the tune changes. The side panel counts the notes that clash, and Bu Ratna suggests a swap that leaves fewer. **Higher** and **Lower** move the whole tune a step along the scale.
- **Keep** up to six lineups as the verses of a song. The buttons under the field compare their clashes, and **Play song** plays them in turn.
- **Watch** the captions, the leaders and the squad's table. A long-awaited only note is replayed in slow motion, until you hear each knock of bamboo.

Your pieces, each a picture and its verses, are kept in the browser, and the link button shares the one on the field. The ⓘ button lists the keys.

It's written in Stet, and Stet's pages are experimental. This one has been tried only in Chromium.

    stet run --watch                  # serves the page
    stet prove --thorough             # proves the claims
    stet test --thorough --scripts    # runs the tests, some of which need Chromium and Python
    stet release                      # writes the site to site/dist

## The rules that it keeps

A note is a quick run of *knocks* of bamboo. A *sweep* is one playing of a verse, or of a whole song, and its *record* lists who played on each beat. The page is drawn and sounded a *frame* at a time.

The proofs cover the functions that decide things, and only calls of them that return. **For every rule, the page around those functions is only tested:** that a click, drag or key asks for the right thing, that they're given the right piece, verse and time, and that their answers reach the screen, the speakers and the browser's storage. The last column has what else is only tested.

| Rule | Proved | Only tested |
|-|-|-|
| Each child keeps one pitch forever | Pitches never change, and no two are alike. Every lineup has each child just once. A knock's sound is made for the child who knocked. | That the sound is at her pitch, and is reused only for her. |
| A child sounds exactly when she's seen shaking | A frame has knocks only for the children who are shaking in it. Each comes at its right moment, and none is left out or turned down to nothing. | That the sound is audible all through a shake, and silent between shakes. That none is saved up while the browser holds sound back. |
| Nobody shakes in silence, unless you chose that | Once sound is known to be held back, nobody shakes, no beat is counted, and a piece or a replay waits. Only sound, or your choice to do without it, ends the wait. | Noticing that sound is held back, and saying so. Keeping your choice after Back to the start, and dropping a late warm-up. |
| Sound is prompt | A frame's sound is timed to start within about 50 ms, and to end 15 ms inside the limit on delay (below). That's for the first year that the page is open. | That the sound really comes out within the limit, with all thirty playing and with slow frames. |
| Children shake wherever there's paint | On each beat, just the children who have paint in their lanes as it begins shake, and a long note carries on unbroken. Pausing stills them all. No piece ends before its last beat. | That the beats keep time, that the piece does end, and where a stroke lands. |
| Swaps never alter the picture | A swap leaves the picture as it was, trades the two children's parts, and changes nobody else's. | Shuffle. That the playhead lights no bare grass after a swap. |
| Higher and Lower keep a verse's rhythm, and undo each other | Each child's part goes, beat for beat, to the child one step of the scale away, except that D7 and C3 go round to each other. The check for a played note that goes round is exact. The picture and the other verses stay as they were. Either move and then the other gives back the same lineup. | That seven presses make an octave, for the parts that don't go round. The caption, and Undo. |
| Coaching one verse never changes another | A swap or a new lineup leaves the picture and the other verses as they were. Adding, moving or removing a verse does just that, and changes no paint and no other lineup. A piece always has one to six verses. | That choosing a verse changes nothing. Which controls are disabled, and which verse is shown after Undo, Redo or another tab's change. |
| Each beat of a song has its own verse's lineup | A song plays each verse's 32 beats in order, with that verse's lineup, and none is skipped or played twice. A note runs on from one verse into the next. Repeat keeps the number of verses. | That the verses follow with no gap, and that the children are seen and heard in that verse's lanes. What ends a song early. |
| The record is what was played | Every child who's credited with a beat knocks before it ends, and nobody else shakes in it. Only playing adds to the record, and no earlier beat is rewritten. Pauses, warm-ups and replays leave it alone, and a new sweep wipes it. | Back to the start, which wipes it too. |
| Every statistic is true of the record | Playing time, note counts, longest waits, partnerships and best partners. A leaderboard has everyone who has a score, once, best first, and counts its ties exactly. The commentator gives the true leader and figure as of the beat that the heading names, and never calls a tie a lead. "Last time round" gives the previous sweep's result, for just eight beats. | The rest of the captions' words, and that a list of names has nobody extra in it. |
| "At last!" announces a child as she comes in | Once a child's first note has begun past the dashed line, the commentator names the one who came in most recently, or the lower in a tie, with her true wait. Until then there's no "At last!" It only turns to a child on the beat of her first note. | That it's shown on that very beat. |
| A long-awaited only note gets a replay | A child earns one just if her only note began in the sweep's last eight beats. With Repeat off, the sweep ends in the replay of the longest wait. Any can be asked for at full time. Only that child shakes in it, and it goes through her whole note unless you cut it short. | That the children take turns on Repeat, and each is replayed only once. That a replay slows down and does end, that its knocks are heard apart, and that painting ends it. The close-up, and the dashed line. |
| A saved piece stays until you change or delete that very piece | In the list of saved pieces, a save replaces only the piece that it was made from, and deleting removes only the one that's named. Neither touches a look-alike, or a version that has changed meanwhile. Opening a piece adds and removes none. Joining a refused change with another tab's loses no version that either has made. | That a save or a link holds the whole picture and every verse, and that every saved piece reads back. That each piece has its own id, through starters, links, Undo, reloads and other tabs. That such a join is given the right lists, and leaves no copies. Asking before deleting, and refusing a link that's cut short. |

The proof about whose sound is made also relies on Stet's experimental model of a page. The compiler checks that only the broadcast sends knocks to the speaker, and that only the speaker uses the browser's audio (package.stet).

Two rules are checked on every call: a swap that Bu Ratna offers leaves the smaller number of clashes that she names, and a replay never runs backward. Counting the clashes, and that she finds a swap whenever there is one, are only tested.

Three rules are only tested, in Chromium with emulated touch and a storage that's made to refuse: a finger can always scroll, neither scrolling nor skipping a replay changes the piece, and the page says "Not saved" until a refused change is stored.

Most page tests listen at the `Speaker` port. Those in test/listening go beyond it: they record what the built page plays through Chromium's Web Audio, and compare its pitch, timing, loudness and side with the children on the screen. Their clock is made up, so they say nothing of a real device's delay. Whether the sound is warm and hollow isn't tested, and nobody has yet judged it by ear.

## Its other rules

- The tuning is the do-re-mi scale of school angklung sets, from C3 to D7. Colors all sound the same.
- Paint on consecutive beats is one long note. New paint and swaps take effect at the next beat, so a swapped child finishes hers. A beat counts as it begins.
- **Higher** gives each lane of the verse on show to the child with the next note up, and **Lower** to the one with the next note down. Bare lanes change too, so later paint moves with the rest. A press is a change of lineup like any other: it takes effect at the next beat, calls off a half-made swap, is saved, and is a step of Undo. Where two verses meet, it can split a held note in two, or join two notes into one.
- Nobody plays above D7 or below C3, and every child needs a lane, so one part goes round to the other end: Higher turns D7 into C3, and Lower turns C3 into D7. The caption says so if that lane has paint, as it has in every starter. Neither button is ever disabled, and no note is dropped. Seven presses make an octave for each part that hasn't gone round, and thirty bring the tune back.
- A piece has one to six verses, each a lineup. Coaching, the tune panel and Play concern the verse on show, and showing another takes effect at the next beat.
- **Add verse** shows a copy just after the verse on show. **Earlier** and **Later** move it, and **Remove verse** shows the next, or else the last. Each is saved and is a step of Undo, even a move past a verse that's just like it. Choosing a verse is neither.
- Undo shows the verse that was on show before the change, and Redo the one after, also where the change was to open another piece.
- **Play song** starts afresh, and plays every verse without a gap. A whole song is one sweep, so notes and waits run across its verses. Until full time, which comes after its replay, the verse on show follows the playhead and the verse controls are disabled. The children are in their new lanes as a verse begins, and don't slide there.
- Back to the start ends a song and shows verse 1, and does so at the song's full time too. After a sweep of one verse, it keeps that verse. Until full time, a song is ended in the same way by going to another piece, or by a change in the number of verses.
- A later verse's first five beats are headed "Verse 2", and so on. The commentator turns to the boards after beats 6, 13 and 20 of every verse, and counts from the song's start.
- The statistics start afresh with each sweep, on Repeat too. Warm-ups don't count. A wait counts even if it never ends in a note. In a tie, the lower note comes first, or is the best partner.
- On Repeat, the first eight beats of each later sweep show the last sweep's full-time caption, headed "Last time round". Coaching captions come first. A sweep that Play begins is a first sweep.
- "At last!" names the child whose first note began most recently, if that was past the dashed line. It stays with her even if she plays again, which costs her the replay. A coaching caption covers it for a while, as it does any other.
- A wait of 24 beats, down to the dashed line, earns a child's only note a replay. In a song it's the last verse's line, and earlier verses hide theirs. The replay comes at the end, one to a sweep, since until then you could paint the child a second note. If several children qualify, the longest wait is shown, and the others can be chosen at full time. While Repeat is on they take turns, one to a sweep, and a note that stays the same is replayed only once. At another pace it isn't the same, and may be replayed again.
- Painting or erasing ends a replay, as skipping does. So does an Undo or a Redo that changes the picture.
- For half a second after **Skip replay** is pressed, a press where the button was neither paints nor erases, even if it goes on to drag. If a finger pressed the button from just outside it, that place is 16 pixels larger all round.
- While no piece is sounding, a child gives a short warm-up shake when she's picked or her lane is painted.
- A finger on the field paints, in any direction, and never scrolls. On any screen from 320 by 320 up, there's always a place of 44 by 44 pixels to scroll from. Where the field could fill the screen, as on a phone that's held sideways, that's a margin on its right.
- A finger that sets off from a child more up or down than sideways scrolls the page, and picks or swaps nobody. Any other drags her. Its first few pixels decide, wherever it goes next, and a tap that slips too little to scroll is still a tap. A mouse drags in any direction.
- Space plays or pauses, unless a menu is open or the keys have moved to a button. A drag that stays in the child's own lane counts as a click.
- Two notes clash if they're a whole tone apart, or a semitone or a tritone apart in any octave.
- Apart from the device's own delay, sound follows a shake by at most 70 ms at 60 frames a second, even with all thirty playing. After a slow frame, which is one of over 20 ms, it's at most that frame's length more. The last knock rings for about 150 ms. Hiding the tab pauses the piece.
- While the browser holds sound back, or if it has no audio, nobody shakes and no beat is counted. A warm-up that can't be heard within 200 ms is dropped. A piece or a replay waits where it is, and goes on when sound comes. Painting and swapping always work.
- After a second of waiting, the page says beside the caption that sound is blocked, and offers **Watch without sound**. Only that lets the children shake silently, and "No sound" is shown until sound comes or the page is reloaded.
- A starter or Clear field begins a new piece whose one verse is the lineup on show, and Undo returns to the one that you left. Like a friend's piece, it's saved once you change its paint or verses, beside yours and never in its place, however alike they look. Every link opens as a friend's piece, even your own.
- Saves and links carry every verse, and a piece opens at verse 1. Those from before there were verses open as one. A link that's cut short anywhere is refused.
- The page opens with the piece that was saved last, and **My other pieces** has the rest. Going back to a saved piece, from that menu or by Undo or Redo, counts as saving it. A stroke is saved as it ends.
- While storage has refused any change of yours, because it's full or blocked, the page says **Not saved** under the field, and that a link will keep the piece. That can't be dismissed, and stays if you go to another piece. The first refusal also brings a warning that can be dismissed, which is seen wherever the page is scrolled to. Everything goes on working, and each later save tries again with all that was refused. A deletion counts as a change, but opening a piece doesn't.
- A tab that has been refused takes in other tabs' changes at its next save. If both have changed the same piece, both versions are kept.
- Any of My other pieces can be deleted, after a confirmation that shows its picture and each verse's lineup. A tab that's showing it keeps it on the field, unsaved until it's changed. If another tab changes it while you're being asked, it isn't deleted.
- Tabs that show the same piece follow each other's changes, and Undo stops at another tab's change. Each tab keeps its own verse number, or else shows the last.

## The code

| In site/src | |
|-|-|
| rules/ | Plain types and functions, with the claims. Start at frame.stet, which both the drawing and the sound come from. |
| sound/ | The synthesis of a knock, the mix, and Web Audio. |
| studio, broadcast, painting, coaching, sharing, keys | The page's state, and what its handlers do. |
| views/ | The markup, each file with its own styles. |

It uses Stet's look, icons, data table, undo history, dialog, menus, toasts, tooltips, shortcuts and list keys. From extra/sortable it takes only `dragging`, because a sortable list shifts every row between two places, and a substitution has to move just two children. On a phone, children can be chosen from a plain `<select>`, which brings up the phone's own picker. The verses are the look's segmented buttons and not widgets/tabs, since a verse has no one panel: it changes the lineup, the tune and the squad. The squad stays a table on a phone, because the data table's cards would make it ten screens long.
