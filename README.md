# Thirty Children, One Tune

Thirty schoolchildren stand along a sports field, each with an angklung, the West Javanese bamboo instrument that's shaken to sound one note. You paint across their lanes, and they play the picture. The page synthesizes all of its sound.

- **Paint** by dragging on the field, or start from the fish, the bicycle, the kite or the mountains. Press **Play**, and the playhead sweeps down 32 beats.
- **Coach** by clicking two children, or dragging one onto another, even in the middle of a piece. The picture stays, and the tune changes. The side panel counts the notes that clash, and Bu Ratna suggests a swap that leaves fewer.
- **Watch** the captions, the leaders and the squad's table. A long-awaited only note is replayed in slow motion, until you hear each knock of bamboo.

Your picture and lineup are kept in the browser, and the link button shares both. The ⓘ button lists the keys.

It's written in Stet, and Stet's pages are experimental. This one has been tried only in Chromium.

    stet run --watch                  # serves the page
    stet prove --thorough             # proves the claims
    stet test --thorough --scripts    # runs the tests, some of which need Chromium and Python
    stet release                      # writes the site to site/dist

## Questions for the owner

1. **Should the children stand still until the browser allows sound?** Today they shake, silently, until it does: for instance, all through the first stroke on a phone. Waiting would keep "exactly when" to the letter, but would freeze the page on a device that has no sound.
2. **Should a swap cut a note short?** Today a child finishes her beat, for up to 560 ms, in a lane that may have no paint, and a beat counts in full as soon as it begins. Otherwise the statistics would need parts of beats.
3. **Should a replay interrupt the piece, and should every child who earns one get it unasked?** Today it comes at the end, one to a sweep. A single line across a bare field can earn thirty.
4. **Should the statistics add up over Repeat?** Today each sweep wipes them, and there's no full-time caption until Repeat is off.
5. **Should a starter picture or Clear field begin a new piece?** Today they change the one on the field, and Undo brings its painting back only until the page is reloaded or another tab changes that piece. Keeping every painting would call for a way to delete saved pieces, and there's none.
6. **Should painting end a replay?** Today the keys, or a stroke that's under way, go on painting unseen behind the close-up.

## The rules that it keeps

The page is drawn and sounded a frame at a time, and the *record* lists who played on each beat so far.

| Rule | Proved | Only tested |
|-|-|-|
| Each child keeps one pitch forever | The pitches are constants, and no two are alike. Every lineup has each child just once. When a knock's sound is synthesized, it's for the child who knocked. | That the sound is at her pitch, that a sound which was kept is reused only for her, and that her pitch is what comes out, before and after swaps. |
| A child sounds exactly when she's seen shaking | A frame's knocks belong only to children who are shaking in it. Each has its right moment, and none that falls due is left out. The mix keeps them all, at a gain from 0.2 to 1. The time that's worked out for a frame's sound to start is within about 50 ms, for the first year that the page is open. | That the page draws those children, and passes those knocks, gains and times to Web Audio. That the sound is audible all through a shake and silent between shakes, and that none is saved up while the browser holds it back. |
| Children shake wherever there's paint | A beat's players are just the children who have paint in their lanes as it begins. Each frame that the show plays shakes just those children, from where their notes had got to. Pausing stills them all. No piece ends before its last beat. | That the beats keep time and the piece ends, where a stroke lands, and the drawing of the paint. |
| Swaps never alter the picture | A swap leaves the picture as it was, trades the two children's parts, and changes nobody else's. | The clicks, drags and keys that ask for one, and Shuffle. That the playhead lights no bare grass after one. |
| The record is what was played | No beat ends until every child who's credited with it has had a knock in it, and nobody else shakes while it plays. Only playing adds to the record, and no earlier beat is rewritten. Pauses, warm-ups and replays leave it alone, and only a kick-off wipes it. | Back to the start, which replaces the whole show. That the page gives the show the piece that's on the field. |
| Every statistic is true of the record | Playing time, note counts, longest waits, partnerships and best partners. A leaderboard has everyone who has a score, once, best first, and its ties are counted exactly. The commentator's names and figures are those ones, for the beats that the heading names, and a tie is never called a lead. | That the page puts each figure and caption in its place, and the rest of the captions' words. |
| A long-awaited only note gets a replay | The highlights are just the children whose one note followed a wait of 24 beats or more, longest wait first. A piece ends in the first one's replay, and any can be asked for at full time. On Repeat, each sweep ends in the first that hasn't been replayed yet. Only that child shakes. Her replay goes through the true length of her note, with no gap or overlap, and doesn't end by itself before then. | That a replay slows down and does end, that its knocks are heard apart, and the close-up. |
| A saved piece is kept until you change that very piece | A save keeps the new piece, and removes only the one that it's told the new one was made from. | That the page names the right one, through links, Undo, reloads and other tabs, and that a piece reads back. |

The proofs are about calls that return, and they stop at the page's handlers, its views and Web Audio. The one about whose sound is synthesized also relies on Stet's experimental model of a page. The compiler checks that only the broadcast sends knocks to the speaker, and that only the speaker uses the browser's audio (package.stet).

Some rules are checked on every call. A swap that Bu Ratna offers does leave the smaller number of clashes that she names, and a replay never runs backward. Counting the clashes, and that she finds a swap whenever there is one, are only tested.

Most page tests listen at the `Speaker` port. Those in test/listening go beyond it: they record what the built page plays through Chromium's Web Audio, and compare its pitch, timing, loudness and side with the children on the screen. Their clock is made up, so they say nothing of a real device's delay. Whether the sound is warm and hollow isn't tested, and nobody has yet judged it by ear.

## What the brief left open

- The tuning is the do-re-mi scale of school angklung sets, from C3 to D7. Colors all sound the same.
- Paint on consecutive beats is one long note. New paint and swaps take effect at the next beat, and a beat is counted as it begins.
- The statistics start afresh with each sweep, on Repeat too. A wait counts even if it never ends in a note. In a tie, the lower note comes first, or is the best partner.
- "All piece" means the first three quarters, down to the dashed line. The replay comes at full time, since until then you could paint the child a second note. If several children qualify, the longest wait is shown, and the others can be chosen at full time. While Repeat is on they take turns, one to a sweep, and a note that stays the same is replayed only once.
- While no piece is sounding, a child gives a short warm-up shake when she's picked or her lane is painted.
- Space plays or pauses, unless a menu is open or the keys have moved to a button. A drag that stays in the child's own lane counts as a click.
- Two notes clash if they're a whole tone apart, or a semitone or a tritone apart in any octave.
- Sound follows a shake by up to 70 ms plus the device's own delay, or more after a slow frame, and the last knock rings for about 150 ms. A browser may allow no sound until the first click or tap is over. Hiding the tab pauses the piece.
- A friend's piece is saved once you change it, beside yours and never in its place. The page opens with the piece that was saved last, and **My other pieces** has the rest. A stroke is saved as it ends.
- Tabs that show the same piece follow each other's changes, and Undo stops at another tab's change.

## The code

| In site/src | |
|-|-|
| rules/ | Plain types and functions, with the claims. Start at frame.stet, which both the drawing and the sound come from. |
| sound/ | The synthesis of a knock, the mix, and Web Audio. |
| studio, broadcast, painting, coaching, sharing, keys | The page's state, and what its handlers do. |
| views/ | The markup, each file with its own styles. |

It uses Stet's look, icons, data table, undo history, dialog, menus, toasts, tooltips, shortcuts and list keys. From extra/sortable it takes only `dragging`, because a sortable list shifts every row between two places, and a substitution has to move just two children. On a phone, children can be chosen from a plain `<select>`, which brings up the phone's own picker.
