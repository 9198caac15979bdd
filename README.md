# Thirty Children, One Tune

Thirty schoolchildren stand along a sports field, each with an angklung, the West Javanese bamboo instrument that's shaken to sound one note. You paint across their lanes, and they play the picture. The page synthesizes all of its sound.

- **Paint** by dragging on the field, or start from the fish, the bicycle, the kite or the mountains. Press **Play**, and the playhead sweeps down 32 beats.
- **Coach** by clicking two children, or dragging one onto another, even in the middle of a piece. The picture stays, and the tune changes. The side panel counts the notes that clash, and Bu Ratna suggests a swap that leaves fewer. **Higher** and **Lower** move the whole tune a step along the scale.
- **Keep** up to six lineups as the verses of a song. The buttons under the field compare their clashes, and **Play song** plays them in turn.
- **Watch** the captions, the leaders and the squad's table. A long-awaited only note is replayed in slow motion, until you hear each knock of bamboo.

Your pieces, each a picture and its verses, are kept in the browser, and the link button shares the one on the field. The ⓘ button lists the keys.

It's written in Stet, and Stet's pages are experimental. This one has been tried only in Chromium.

    stet run --watch                  # serves the page
    stet prove --thorough             # proves the claims
    stet test --thorough --scripts    # runs the tests, some of which need Chromium and Python
    stet release                      # writes the site to site/dist

## The rules that it keeps

The page is drawn and sounded a frame at a time, and the *record* lists who played on each beat so far.

| Rule | Proved | Only tested |
|-|-|-|
| Each child keeps one pitch forever | The pitches are constants, and no two are alike. Every lineup has each child just once. When a knock's sound is synthesized, it's for the child who knocked. | That the sound is at her pitch, that a sound which was kept is reused only for her, and that her pitch is what comes out, before and after swaps. |
| A child sounds exactly when she's seen shaking | A frame's knocks belong only to children who are shaking in it. Each has its right moment, and none that falls due is left out. The mix keeps them all, at a gain from 0.2 to 1. | That the page draws those children, and passes those knocks, gains and times to Web Audio. That the sound is audible all through a shake and silent between shakes, and that none is saved up while the browser holds it back. |
| Nobody shakes in silence, unless you chose that | While the show has been told that sound is held back, nobody shakes, no beat is counted, and no frame moves a piece or a replay on. Only sound, or the choice to do without it, ends that. | That the page asks the browser on every frame and passes on your choice, also over Back to the start. The notices, and the dropping of a late warm-up. |
| Sound is prompt | The time that's worked out for a frame's sound to start is within about 50 ms, for the first year that the page is open. No frame plays more than half as much again as the time that has passed, and the sound of such a frame is timed to end 15 ms inside the limit on delay (below). | That the page passes on the true times, and that those 15 ms are enough for Web Audio. Each knock's start is checked against the limit, with all thirty playing, at 60 frames a second and with slow frames. |
| Children shake wherever there's paint | A beat's players are just the children who have paint in their lanes as it begins. Each frame that the show plays shakes just those children, from where their notes had got to. Pausing stills them all. No piece ends before its last beat. | That the beats keep time and the piece ends, where a stroke lands, and the drawing of the paint. |
| Swaps never alter the picture | A swap leaves the picture as it was, trades the two children's parts, and changes nobody else's. | The clicks, drags and keys that ask for one, and Shuffle. That the playhead lights no bare grass after one. |
| Higher and Lower keep the rhythm, and undo each other | Each lane goes to the child whose pitch is one step of the scale away, except that D7 and C3 go round to each other. She gets that whole part, beat for beat. The picture and every other verse stay as they were. Either move and then the other gives back the very same lineup. Whether a played note goes round is worked out exactly. | That each button asks for its own direction, in the verse on show. That seven presses make an octave, and that the moved notes are what's heard. The caption, Undo, saves, links and other tabs. |
| Coaching one verse never changes another | A swap, or a new lineup, leaves the picture and every other verse as they were. Adding, moving or removing a verse leaves the picture alone, and every lineup that remains, in the order that was asked for. A piece always has one to six verses. | That the page names the verse on show, and that choosing one changes nothing. Which controls are disabled, and which verse the page shows afterward, also after Undo, Redo and another tab's change. |
| Each beat of a song has its own verse's lineup | A song's beats go through each verse's 32 rows in order, with none skipped or played twice, and it doesn't end before the last. Each beat's players come from that verse's lineup, whichever is on show. A note runs on from one verse into the next. Repeat keeps the number of verses. | That Play song asks for all of the verses, that they follow with no gap, and that the children are drawn in that verse's lanes and heard from there. What ends a song. |
| The record is what was played | No beat ends until every child who's credited with it has had a knock in it, and nobody else shakes while it plays. Only playing adds to the record, and no earlier beat is rewritten. Pauses, warm-ups and replays leave it alone, and only a kick-off wipes it. | Back to the start, which replaces the whole show. That the page gives the show the piece that's on the field. |
| Every statistic is true of the record | Playing time, note counts, longest waits, partnerships and best partners. A leaderboard has everyone who has a score, once, best first, and its ties are counted exactly. The commentator's names and figures are those ones, from the start of the sweep or song to the beat that the heading names, and a tie is never called a lead. "Last time round" is the full-time caption of the whole sweep that Repeat has just wiped, for just eight beats. | That the page puts each figure and caption in its place, and the rest of the captions' words. |
| A long-awaited only note gets a replay | The highlights are just the children whose one note began in the last eight beats of the sweep or song, longest wait first. A piece ends in the first one's replay, and any can be asked for at full time. On Repeat, each sweep ends in the first that hasn't been replayed yet. Only that child shakes. Her replay goes through the true length of her note, with no gap or overlap, and doesn't end by itself before then. | That a replay slows down and does end, that its knocks are heard apart, the close-up, and that painting ends it. That the captions are told how many verses there are, and when the dashed line is drawn. |
| A saved piece stays until you change or delete that very piece | A save keeps the new piece, and removes only the one that it's told the new one was made from. Deleting removes just the one that it's given. In both, the piece's id has to match as well as its code, which has its picture and verses. Opening a saved piece adds and removes none. | That each piece has an id of its own, and that the page names the right one, through starters, links, Undo, reloads and other tabs. That it asks before deleting, that a piece reads back with every verse, and that a link is refused wherever it's cut. |

The proofs are about calls that return, and they stop at the page's handlers, its views and Web Audio. The one about whose sound is synthesized also relies on Stet's experimental model of a page. The compiler checks that only the broadcast sends knocks to the speaker, and that only the speaker uses the browser's audio (package.stet).

Some rules are checked on every call. A swap that Bu Ratna offers does leave the smaller number of clashes that she names, and a replay never runs backward. Counting the clashes, and that she finds a swap whenever there is one, are only tested.

Most page tests listen at the `Speaker` port. Those in test/listening go beyond it: they record what the built page plays through Chromium's Web Audio, and compare its pitch, timing, loudness and side with the children on the screen. Their clock is made up, so they say nothing of a real device's delay. Whether the sound is warm and hollow isn't tested, and nobody has yet judged it by ear.

## Its other rules

- The tuning is the do-re-mi scale of school angklung sets, from C3 to D7. Colors all sound the same.
- Paint on consecutive beats is one long note. New paint and swaps take effect at the next beat, so a swapped child finishes hers. A beat counts as it begins.
- **Higher** gives each lane of the verse on show to the child with the next note up, and **Lower** to the one with the next note down. Bare lanes change too, so later paint moves with the rest. A press is a change of lineup like any other: it takes effect at the next beat, calls off a half-made swap, is saved, and is a step of Undo.
- Nobody plays above D7 or below C3, and every child needs a lane, so one part goes round to the other end: Higher turns D7 into C3, and Lower turns C3 into D7. The caption says so if that lane has paint, as it has in every starter. Neither button is ever disabled, and no note is dropped. Seven presses make an octave for each part that hasn't gone round, and thirty bring the tune back.
- A piece has one to six verses, each a lineup. Coaching, the tune panel and Play concern the verse on show, and showing another takes effect at the next beat.
- **Add verse** shows a copy just after the verse on show. **Earlier** and **Later** move it, and **Remove verse** shows the next, or else the last. Each is saved and is a step of Undo, even a move past a verse that's just like it. Choosing a verse is neither.
- Undo shows the verse that was on show before the change, and Redo the one after, also where the change was to open another piece.
- **Play song** starts afresh, and plays every verse without a gap. A whole song is one sweep, so notes and waits run across its verses. Until full time, which comes after its replay, the verse on show follows the playhead and the verse controls are disabled. The children are in their new lanes as a verse begins, and don't slide there.
- Back to the start ends a song and shows verse 1, and does so at the song's full time too. After a sweep of one verse, it keeps that verse. Until full time, a song is ended in the same way by going to another piece, or by a change in the number of verses.
- A later verse's first five beats are headed "Verse 2", and so on. The commentator turns to the boards after beats 6, 13 and 20 of every verse, and counts from the song's start.
- The statistics start afresh with each sweep, on Repeat too. Warm-ups don't count. A wait counts even if it never ends in a note. In a tie, the lower note comes first, or is the best partner.
- On Repeat, the first eight beats of each later sweep show the last sweep's full-time caption, headed "Last time round". Coaching captions come first. A sweep that Play begins is a first sweep.
- A wait of 24 beats, down to the dashed line, earns a child's only note a replay. In a song it's the last verse's line, and earlier verses hide theirs. The replay comes at the end, one to a sweep, since until then you could paint the child a second note. If several children qualify, the longest wait is shown, and the others can be chosen at full time. While Repeat is on they take turns, one to a sweep, and a note that stays the same is replayed only once.
- Painting or erasing ends a replay, as skipping does. So does an Undo or a Redo that changes the picture.
- While no piece is sounding, a child gives a short warm-up shake when she's picked or her lane is painted.
- Space plays or pauses, unless a menu is open or the keys have moved to a button. A drag that stays in the child's own lane counts as a click.
- Two notes clash if they're a whole tone apart, or a semitone or a tritone apart in any octave.
- Apart from the device's own delay, sound follows a shake by at most 70 ms at 60 frames a second, even with all thirty playing. After a slow frame, which is one of over 20 ms, it's at most that frame's length more. The last knock rings for about 150 ms. Hiding the tab pauses the piece.
- While the browser holds sound back, or if it has no audio, nobody shakes and no beat is counted. A warm-up that can't be heard within 200 ms is dropped. A piece or a replay waits where it is, and goes on when sound comes. Painting and swapping always work.
- After a second of waiting, the page says beside the caption that sound is blocked, and offers **Watch without sound**. Only that lets the children shake silently, and "No sound" is shown until sound comes or the page is reloaded.
- A starter or Clear field begins a new piece whose one verse is the lineup on show, and Undo returns to the one that you left. Like a friend's piece, it's saved once you change its paint or verses, beside yours and never in its place, however alike they look. Every link opens as a friend's piece, even your own.
- Saves and links carry every verse, and a piece opens at verse 1. Those from before there were verses open as one. A link that's cut short anywhere is refused.
- The page opens with the piece that was saved last, and **My other pieces** has the rest. Going back to a saved piece, from that menu or by Undo or Redo, counts as saving it. A stroke is saved as it ends.
- Any of My other pieces can be deleted, after a confirmation that shows its picture and each verse's lineup. A tab that's showing it keeps it on the field, unsaved until it's changed. If another tab changes it while you're being asked, it isn't deleted.
- Tabs that show the same piece follow each other's changes, and Undo stops at another tab's change. Each tab keeps its own verse number, or else shows the last.

## The code

| In site/src | |
|-|-|
| rules/ | Plain types and functions, with the claims. Start at frame.stet, which both the drawing and the sound come from. |
| sound/ | The synthesis of a knock, the mix, and Web Audio. |
| studio, broadcast, painting, coaching, sharing, keys | The page's state, and what its handlers do. |
| views/ | The markup, each file with its own styles. |

It uses Stet's look, icons, data table, undo history, dialog, menus, toasts, tooltips, shortcuts and list keys. From extra/sortable it takes only `dragging`, because a sortable list shifts every row between two places, and a substitution has to move just two children. On a phone, children can be chosen from a plain `<select>`, which brings up the phone's own picker. The verses are the look's segmented buttons and not widgets/tabs, since a verse has no one panel: it changes the lineup, the tune and the squad. The squad stays a table on a phone, because the data table's cards would make it ten screens long.
