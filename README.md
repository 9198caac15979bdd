# Thirty Children, One Tune

Thirty schoolchildren stand along a sports field, each with an angklung, the West Javanese bamboo instrument that's shaken to sound one note. You paint across their lanes, and they play the picture. The page synthesizes all of its sound.

- **Paint** by dragging on the field, or start from the fish, the bicycle, the kite or the mountains. Press **Play**, and the playhead sweeps down 32 beats.
- **Coach** by clicking two children, or dragging one onto another, even in the middle of a piece. The picture stays, and the tune changes. The side panel counts the notes that clash, and Bu Ratna suggests a swap that leaves fewer.
- **Watch** the captions, the leaders and the squad's table. A long-awaited only note is replayed in slow motion, until you hear each knock of bamboo.

Your picture and lineup are kept in the browser, and the link button shares both. The ⓘ button lists the keys.

It's written in Stet, and Stet's pages are experimental. This one has been tried only in Chromium.

    stet run --watch                  # serves the page
    stet prove --thorough             # proves the claims
    stet test --thorough --scripts    # runs the tests, some of them in Chromium
    stet release                      # writes the site to site/dist

## The rules that it keeps

| Rule | Proved | Only tested |
|-|-|-|
| Each child keeps one pitch forever | The pitches are constants, and no two are alike. Every lineup has each child just once. | That the synthesized sound is at that pitch. |
| A child sounds exactly when she's seen shaking | A frame's knocks belong only to children who are shaking in it, and none that falls due is left out. | That the page draws those children, and sends those knocks to the speaker. |
| Children shake wherever there's paint | A beat's players are just the children who have paint in their lanes as it begins. | The timing of the beats, where a stroke lands, and the drawing of the paint. |
| Swaps never alter the picture | A swap leaves the picture as it was, trades the two children's parts, and changes nobody else's. | The clicks, drags and keys that ask for one, and Shuffle. |
| Every statistic is true of what was played | Each frame of a piece shakes just the children whom the record credits with that beat, and never rewrites an earlier beat. A child's longest wait is her longest silence in the record. | Playing time, note counts, partnerships, the leaderboards and the captions. That warm-ups and replays aren't counted. |
| A long-awaited only note gets a replay | A child qualifies exactly when her one note followed a wait of 24 beats or more. Only she shakes in her replay. | Listing those who qualify and showing the replay, and that it has the same knocks as the note, drifting apart. |

Bu Ratna's advice is checked on every call, so a swap that she offers does leave the smaller number of clashes that she names. That she finds one whenever there is one is only tested.

The tests listen at the `Speaker` port. Beyond it, they check only that Web Audio accepts the knocks. The sound has been measured, but nobody has yet judged it by ear.

## What the brief left open

- The tuning is the do-re-mi scale of school angklung sets, from C3 to D7. Colors all sound the same.
- Paint on consecutive beats is one long note. New paint and swaps take effect at the next beat, and a beat is counted as it begins.
- The statistics start afresh with each sweep, on Repeat too. A wait counts even if it never ends in a note.
- "All piece" means the first three quarters, down to the dashed line. The replay comes at full time, since until then you could paint the child a second note. If several children qualify, the longest wait is shown, and the others can be chosen at full time. Repeat doesn't stop for the same replay twice running.
- While no piece is sounding, a child gives a short warm-up shake when she's picked or her lane is painted.
- Two notes clash if they're a whole tone apart, or a semitone or a tritone apart in any octave.
- Sound follows its frame by up to 50 ms plus the device's own delay, and the last knock rings for about 150 ms. A browser may allow no sound until the first click or tap is over. Hiding the tab pauses the piece.
- A shared link replaces your saved piece only once you change it, and Undo brings yours back.

## The code

| In site/src | |
|-|-|
| rules/ | Plain types and functions, with the claims. Start at frame.stet, which both the drawing and the sound come from. |
| sound/ | The synthesis of a knock, the mix, and Web Audio. |
| studio, broadcast, painting, coaching, sharing, keys | The page's state, and what its handlers do. |
| views/ | The markup, each file with its own styles. |

It uses Stet's look, icons, data table, undo history, dialog, menus, toasts, tooltips, shortcuts and list keys. From extra/sortable it takes only `dragging`, because a sortable list shifts every row between two places, and a substitution has to move just two children. On a phone, children can be chosen from a plain `<select>`, which brings up the phone's own picker.
