// Compares what comes out of the speakers with the children who are seen shaking.
import { lowToHigh, openBooth } from "./booth.js";

// These are peaks, where 1 is the most that a speaker can take.
const audible = 0.05;
const silent = 0.003;

// README.md promises these, in seconds.
const longestDelay = 0.07;
const longestRing = 0.15;

// Web Audio's limiter holds on to the sound for 6 ms, and a knock takes another to swell.
const timeToSound = 0.007;

const lanes = [...Array(30).keys()];
const results = [];

async function test(title, steps) {
  results.push([title, await steps().then(() => null, (error) => error.stack)]);
}

function expect(holds, complaint) {
  if (!holds) throw new Error(complaint);
}

// Returns a function that draws from a list, in a way that the seed repeats.
function chooser(seed) {
  return (choices) => choices[(seed = (seed * 48271) % 2147483647) % choices.length];
}

function expectHeard(sound, { name, note }) {
  expect(sound.peak() > audible, `${name} is too quiet, at ${sound.peak()}`);
  const [heard] = sound.strongestNotes(1);
  expect(heard === note, `${name} sounds ${heard}, and not ${note}`);
}

function expectSilence(recording, from, to) {
  const peak = recording.between(from, to).peak();
  expect(peak < silent, `there's a sound of ${peak} between ${from} s and ${to ?? "the end"}`);
}

// Expects sound as each shake begins and all through it, and none between them.
async function expectSoundWithShakes(booth, names, ring = longestRing) {
  const seen = booth.shakes.map((shake) => shake.name).join(" ");
  expect(seen === names, `the children who shook were: ${seen}`);

  const recording = await booth.recording();
  let quietFrom = 0;
  for (const shake of booth.shakes) {
    expectSilence(recording, quietFrom, shake.from);
    const opening = recording.between(shake.from, shake.from + longestDelay);
    expect(opening.peak() > audible, `${shake.name} isn't heard when she starts shaking`);
    for (let at = shake.from; at < shake.to - 0.1; at += 0.1) {
      expectHeard(recording.between(at, at + 0.15), shake);
    }

    quietFrom = shake.to + longestDelay + ring;
  }

  expectSilence(recording, quietFrom);
  return recording;
}

await test("each child sounds the note on her tag, from wherever she stands", async () => {
  const booth = await openBooth(lanes.map((lane) => [lane, lane, lane]));
  await booth.click("Play");
  await booth.wait(12.5);

  // Everybody crosses to the other half of the field, and they play it again.
  const labels = booth.find(".player").map((player) => player.ariaLabel);
  for (const lane of lanes.slice(0, 15)) {
    await booth.click(labels[lane]);
    await booth.click(labels[lane + 15]);
  }

  await booth.click("Back to the start");
  await booth.click("Play");
  await booth.wait(12.5);

  const tags = new Set(booth.shakes.map((shake) => `${shake.name} ${shake.note}`));
  expect(booth.shakes.length === 60 && tags.size === 30, "everybody should shake twice");
  const recording = await booth.recording();
  for (const shake of booth.shakes) {
    const sound = recording.between(shake.from + longestRing, shake.to);
    expectHeard(sound, shake);
    expect(sound.side() === (shake.lane < 15 ? "left" : "right"), `${shake.name} is misplaced`);
  }
});

const frameRates = { steady: [1 / 60], fast: [1 / 144], uneven: [0.004, 0.03, 0.016, 0.05, 0.008] };
for (const [kind, frameGaps] of Object.entries(frameRates)) {
  await test(`with ${kind} frames, a child sounds just while she's seen shaking`, async () => {
    const booth = await openBooth([[0, 1, 1], [29, 3, 6], [12, 8, 8], [0, 10, 13]], frameGaps);
    await booth.click("Play");
    await booth.wait(7);
    await expectSoundWithShakes(booth, "Asep Euis Eman Asep");
  });
}

await test("a note rattles evenly, though its knocks fall between the frames", async () => {
  const booth = await openBooth([[29, 1, 1]], [1 / 24]);
  await booth.click("Play");
  await booth.wait(1);

  // Euis's knocks are 59.7 ms apart, so 400 ms has room for seven.
  const times = (await booth.recording()).between(0, 0.95).knockTimes();
  const isEven = times.every((time, number) => Math.abs(time - times[0] - number * 59.7) < 3);
  expect(times.length === 7 && isEven, `the knocks come at ${times} ms`);
});

await test("a song is heard from each verse's lanes, and a note runs on between them", async () => {
  const verses = [lowToHigh, [...lowToHigh].reverse().join("")];
  const booth = await openBooth([[0, 0, 1], [29, 30, 31]], [1 / 60], verses);
  await booth.click("Sprint");
  await booth.click("Play song");
  await booth.wait(15.6);
  const recording = await expectSoundWithShakes(booth, "Asep Euis Asep");

  // Euis holds one note for two beats on the right, and then two on the left.
  const [, { from, to }] = booth.shakes;
  expect(recording.between(from, from + 0.4).side() === "right", "she should begin on the right");
  const knocks = booth.knocks.filter(({ drawn }) => from <= drawn && drawn <= to);
  const [{ starts: turn }] = knocks.filter(({ drawn }) => drawn > from + 0.48);
  expect(recording.between(turn, turn + 0.06).side() === "left", "she should cross at once");

  // Her knocks are 59.7 ms apart, so 960 ms has room for seventeen.
  const gaps = knocks.slice(1).map((knock, at) => 1000 * (knock.starts - knocks[at].starts));
  const isEven = gaps.every((gap) => Math.abs(gap - 59.7) < 3);
  expect(knocks.length === 17 && isEven, `her knocks are ${gaps} ms apart`);
});

await test("a moved tune is heard on the next children's own notes, at the same times", async () => {
  const booth = await openBooth([[0, 1, 1], [13, 3, 4], [29, 6, 6]]);
  for (const presses of [[], ["Higher"], ["Lower", "Lower"]]) {
    for (const label of [...presses, "Play"]) await booth.click(label);
    await booth.wait(3.5);
    await booth.click("Back to the start");
  }

  // Imas's last knock comes just as her beat ends. So low a knock has all but gone in 150 ms, but
  // takes 250 to count as silent here, whether or not the tune has moved.
  await expectSoundWithShakes(booth, "Asep Sari Euis Imas Yadi Asep Euis Eman Ujo", 0.25);
  const notes = booth.shakes.map((shake) => shake.note).join(" ");
  expect(notes === "C3 B4 D7 D3 C5 C3 D7 A4 C7", `the notes were ${notes}`);
  for (const [at, shake] of booth.shakes.entries()) {
    const unmoved = booth.shakes[at % 3];
    const later = booth.shakes[at - (at % 3)].from - booth.shakes[0].from;
    const slips = ["from", "to"].map((end) => Math.abs(shake[end] - later - unmoved[end]));
    expect(Math.max(...slips) < 0.02, `${shake.name} is out of time by ${slips} s`);
  }
});

await test("a warm-up is heard, and a pause and a rewind are silent", async () => {
  const booth = await openBooth([[7, 0, 31]]);
  for (const label of ["Nia, C6, lane 22", "Play", "Pause", "Resume", "Back to the start"]) {
    await booth.click(label);
    await booth.wait(1);
  }

  await expectSoundWithShakes(booth, "Nia Siti Siti");
});

await test("every note of a chord is heard", async () => {
  const booth = await openBooth([[7, 0, 3], [9, 0, 3], [11, 0, 3]]);
  await booth.click("Play");
  await booth.wait(2);
  const heard = (await booth.recording()).between(0, 2).strongestNotes(3).sort().join(" ");
  expect(heard === "C4 E4 G4", `the chord is ${heard}`);
});

await test("all thirty at once are loud, and don't clip", async () => {
  const booth = await openBooth(lanes.map((lane) => [lane, 0, 7]));
  await booth.click("Play");
  await booth.wait(4);
  const peak = (await booth.recording()).peak();
  expect(0.3 < peak && peak < 1, `their peak is ${peak}`);
});

// All thirty start a note on every fourth beat, and hold it for two.
async function expectNoKnockLate(frameGaps, pace) {
  const notes = lanes.flatMap((lane) => [0, 4, 8, 12].map((beat) => [lane, beat, beat + 1]));
  const booth = await openBooth(notes, frameGaps);
  await booth.click(pace);
  await booth.click("Play");
  await booth.wait(4);
  expect(booth.knocks.length > 600, `there were only ${booth.knocks.length} knocks`);
  for (const { drawn, starts, gap } of booth.knocks) {
    const delay = starts + timeToSound - drawn;
    const limit = longestDelay + (gap > 0.02 ? gap : 0);
    expect(delay <= limit, `a knock came ${delay} s after a frame of ${gap} s, at ${drawn} s`);
  }

  return booth;
}

await test("all thirty are heard within 70 ms, before a slow frame and once it's past", async () => {
  const booth = await expectNoKnockLate(Array(300).fill(1 / 60).with(20, 0.1), "Jog");
  const recording = await booth.recording();
  for (const from of new Set(booth.shakes.map((shake) => shake.from))) {
    expectSilence(recording, from - 0.03, from);
    expect(recording.between(from, from + longestDelay).peak() > audible, `no sound at ${from} s`);
  }
});

await test("however the frames fall, a slow one adds no more than its own length", async () => {
  const gaps = [1 / 144, 1 / 60, 1 / 60, 1 / 60, 0.02, 1 / 30, 0.06, 0.09, 0.25];
  const sessions = [[1 / 60], [0.09]];
  for (const choose of [1, 2, 3].map(chooser)) sessions.push(lanes.map(() => choose(gaps)));
  for (const frameGaps of sessions) {
    for (const pace of ["Jog", "Sprint"]) await expectNoKnockLate(frameGaps, pace);
  }
});

await test("no knock is sent while the browser holds sound back", async () => {
  const booth = await openBooth([[7, 0, 31]]);
  booth.allowsSound = false;
  await booth.click("Play");
  await booth.wait(1);
  booth.allowsSound = true;
  await booth.wait(1);

  const recording = await booth.recording();
  expectSilence(recording, 0, 1);
  expectHeard(recording.between(1, 1.2), booth.shakes[0]);
});

await test("a piece waits for sound, and is then seen and heard in full", async () => {
  const booth = await openBooth([[0, 0, 3]]);
  booth.allowsSound = false;
  await booth.click("Play");
  await booth.wait(3);
  expect(booth.shakes.length === 0, "Asep shook in silence");
  expect(booth.shows("Beat 0 of 32"), "a beat was counted");

  booth.allowsSound = true;
  await booth.wait(13);
  const [{ from, to }] = booth.shakes;
  expect(Math.abs(to - from - 1.6) < 0.04, `Asep shook for ${to - from} s`);
  expect(booth.shows("Full time") && booth.shows("Asep 4"), "Asep's playing time isn't 4");
  await expectSoundWithShakes(booth, "Asep");
});

await test("no knock is let out later, if sound is lost or I watch without it", async () => {
  const booth = await openBooth([[0, 0, 31]]);
  await booth.click("Play");
  await booth.wait(1);
  const lostAt = booth.now;
  booth.allowsSound = false;
  await booth.wait(1.1);
  await booth.click("Watch without sound");
  await booth.wait(1);
  await booth.click("Pause");
  booth.allowsSound = true;
  await booth.wait(1);
  await booth.click("Resume");
  await booth.wait(1);

  const recording = await booth.recording();
  const [first, , last] = booth.shakes;
  expectHeard(recording.between(first.from, first.to), first);
  expectSilence(recording, lostAt + timeToSound, last.from);
  expectHeard(recording.between(last.from, last.to), last);
});

await test("a piece asks for its sound again, if the browser stops it", async () => {
  const booth = await openBooth([[0, 0, 31]]);
  await booth.click("Play");
  await booth.wait(1);
  await booth.suspend();
  await booth.wait(1);
  const recording = await booth.recording();
  expectHeard(recording.between(booth.now - 0.5, booth.now), booth.shakes[0]);
});

await test("a browser that has no audio offers to go on without it", async () => {
  function failToOpen() {
    throw new DOMException("There's no audio device.", "NotSupportedError");
  }

  for (const constructor of [null, failToOpen]) {
    const booth = await openBooth([[0, 0, 3]]);
    booth.replaceAudio(constructor);
    await booth.click("Play");
    await booth.wait(1.1);
    expect(booth.shakes.length === 0, "Asep shook unasked");
    await booth.click("Watch without sound");
    await booth.wait(1);
    expect(booth.shakes.length === 1 && booth.shows("No sound"), "Asep should shake in silence");
  }
});

await test("whenever sound is held back, nobody shakes and nothing moves on", async () => {
  for (const seed of [1, 2, 3, 4]) {
    const choose = chooser(seed);
    const booth = await openBooth([[7, 0, 23], [29, 24, 31]]);
    const progress = () => booth.find(".clock, .playhead, .tally").map((it) => it.outerHTML).join();
    await booth.click("Sprint");
    await booth.click("Play");

    // Half of the sessions begin in Euis's replay.
    await booth.wait(seed % 2 === 0 ? 9.5 : 0);
    for (let step = 0; step < 30; step++) {
      booth.allowsSound = choose([true, false]);
      const before = progress();
      await booth.wait(0.001);
      const from = booth.now;
      await booth.wait(choose([0, 0.1, 0.5]));
      if (!booth.allowsSound) {
        const silent = booth.shakes.find((shake) => shake.to >= from);
        expect(!silent, `${silent?.name} shook in silence, at step ${step} of seed ${seed}`);
        expect(progress() === before, `the show went on, at step ${step} of seed ${seed}`);
      }

      const play = booth.find(".play")[0].textContent.trim();
      const child = choose(booth.find(".player")).ariaLabel;
      const label = choose([play, child, child, "Back to the start", null, null, null]);
      if (label) await booth.click(label);
    }
  }
});

await test("a replay's knocks come apart at the same pitch, as they're counted", async () => {
  const booth = await openBooth([[29, 28, 30]]);
  await booth.click("Sprint");
  await booth.click("Play");
  await booth.wait(8);
  const counted = [];
  while (booth.now < 16) {
    await booth.wait(0.001);
    if (booth.find(".knocks .heard").length > counted.length) counted.push(booth.now);
  }

  expect(counted.length === 13, `the close-up counted ${counted.length} knocks`);
  const recording = await booth.recording();
  for (const at of counted) expectHeard(recording.between(at, at + 0.1), booth.shakes[0]);
  for (const at of counted.slice(-5)) expectSilence(recording, at - 0.25, at);
});

await fetch("/report", { method: "POST", body: JSON.stringify(results) });
