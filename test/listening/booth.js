// A recording booth for the built page. It hands out the page's frames, and has the browser's own
// Web Audio render to memory, both by one made-up clock. So a busy machine changes no result.

const sampleRate = 48000;
const longestRecording = 32;

// A sound card takes its samples in batches, so its clock moves in steps of this many seconds.
const audioClockStep = 0.01;

export const lowToHigh = "ABCDEFGHIJKLMNOPQRSTUVWXYZ1234";

// Opens the page with these notes painted, each of which is a lane, a first beat and a last beat.
// The seconds from one frame to the next go round `frameGaps`. A verse has a letter for each child.
export async function openBooth(notes, frameGaps = [1 / 60], verses = [lowToHigh]) {
  const spots = Array(30 * 32).fill(".");
  for (const [lane, first, last] of notes) {
    for (let beat = first; beat <= last; beat++) spots[beat * 30 + lane] = "c";
  }

  const frame = document.createElement("iframe");
  frame.src = `/#${verses.length > 1 ? verses.length : ""}${spots.join("")}-${verses.join("-")}`;
  document.body.replaceChildren(frame);
  while (!frame.contentDocument?.querySelector(".player")) await settle();
  await settle();
  return new Booth(frame.contentWindow, frameGaps);
}

// Lets the page finish what it's doing.
function settle() {
  const { port1, port2 } = new MessageChannel();
  port2.postMessage(null);
  return new Promise((resolve) => (port1.onmessage = resolve));
}

class Booth {
  now = 0;

  // Each shake that has been seen, with the seconds at which it was first and last seen.
  shakes = [];

  // Each knock that has been sent, with the seconds at which its frame was drawn and at which it
  // starts, and how long that frame was in coming.
  knocks = [];

  #allowsSound = true;
  #wasResumed = false;
  #page;
  #frameGaps;
  #frameCount = 0;
  #frameGap = 0;
  #waitingForFrame = new Map();
  #audio;

  constructor(page, frameGaps) {
    this.#page = page;
    this.#frameGaps = frameGaps;

    let lastId = 0;
    page.cancelAnimationFrame = (id) => this.#waitingForFrame.delete(id);
    page.requestAnimationFrame = (callback) => {
      this.#waitingForFrame.set(++lastId, callback);
      return lastId;
    };

    // As in a browser, the audio is suspended until the page resumes it.
    const audio = new page.OfflineAudioContext(2, longestRecording * sampleRate, sampleRate);
    this.#audio = Object.defineProperties(audio, {
      currentTime: { get: () => Math.floor(this.now / audioClockStep) * audioClockStep },
      state: { get: () => (this.#wasResumed && this.allowsSound ? "running" : "suspended") },
      resume: { value: async () => void (this.#wasResumed = true) },
    });
    page.AudioContext = function () {
      return audio;
    };

    const sources = page.AudioBufferSourceNode.prototype;
    const start = sources.start;
    const note = (starts) => this.knocks.push({ drawn: this.now, starts, gap: this.#frameGap });
    sources.start = function (seconds) {
      note(seconds);
      start.call(this, seconds);
    };
  }

  get allowsSound() {
    return this.#allowsSound;
  }

  // The recording goes on while sound is held back, so it has what a browser would save up.
  set allowsSound(isAllowed) {
    this.#allowsSound = isAllowed;
    this.#audio.dispatchEvent(new this.#page.Event("statechange"));
  }

  // Stops the sound until the page asks for it again, and waits for that in real time.
  async suspend() {
    this.#wasResumed = false;
    await this.wait(0.5);
    for (let tries = 0; !this.#wasResumed && tries < 200; tries++) {
      await new Promise((resolve) => setTimeout(resolve, 50));
    }
  }

  replaceAudio(constructor) {
    if (constructor) this.#page.AudioContext = constructor;
    else delete this.#page.AudioContext;
  }

  find(selector) {
    return [...this.#page.document.querySelectorAll(selector)];
  }

  shows(text) {
    return this.#page.document.body.textContent.includes(text);
  }

  async click(label) {
    const nameOf = (button) => button.ariaLabel ?? button.textContent.trim();
    this.find("button").find((button) => nameOf(button) === label).click();
    await settle();
  }

  async wait(seconds) {
    for (const end = this.now + seconds; this.now < end; ) {
      const before = this.now;
      this.#frameGap = this.#frameGaps[this.#frameCount++ % this.#frameGaps.length];
      this.now += this.#frameGap;
      const callbacks = [...this.#waitingForFrame.values()];
      this.#waitingForFrame.clear();
      for (const callback of callbacks) callback(this.now * 1000);
      await settle();
      this.#look(before);
    }
  }

  #look(before) {
    for (const player of this.find(".player.shaking")) {
      const [, name, note, lane] = player.ariaLabel.match(/(.+), (.+), lane (.+)/);
      const held = this.shakes.find((shake) => shake.name === name && shake.to === before);
      if (held) held.to = this.now;
      else this.shakes.push({ name, note, lane: lane - 1, from: this.now, to: this.now });
    }
  }

  // Ends the session, and returns all that came out of the speakers.
  async recording() {
    if (this.now > longestRecording) throw new Error("the session is too long to record");
    const buffer = await this.#audio.startRendering();
    return new Sound(buffer.getChannelData(0), buffer.getChannelData(1));
  }
}

const letters = "C C# D D# E F F# G G# A A# B".split(" ");

// Every note from C2 to B8 with its hertz, by the usual tuning and not by the page's.
const piano = new Map();
for (let key = 36; key < 120; key++) {
  piano.set(letters[key % 12] + (Math.floor(key / 12) - 1), 440 * 2 ** ((key - 69) / 12));
}

class Sound {
  constructor(left, right) {
    this.left = left;
    this.right = right;
  }

  between(from, to = longestRecording) {
    const range = [from, to].map((seconds) => Math.round(seconds * sampleRate));
    if (range[0] >= range[1]) throw new Error(`there's no time between ${from} and ${to}`);
    return new Sound(this.left.subarray(...range), this.right.subarray(...range));
  }

  peak(channels = [this.left, this.right]) {
    const louder = (peak, sample) => Math.max(peak, Math.abs(sample));
    return Math.max(...channels.map((samples) => samples.reduce(louder, 0)));
  }

  side() {
    return this.peak([this.left]) > this.peak([this.right]) ? "left" : "right";
  }

  // The milliseconds at which the sound leaps up. This suits a high note, which dies away quickly.
  knockTimes() {
    const peakIn = (from, to) => this.between(from / 1000, to / 1000).peak();
    const times = [];
    for (let ms = 10; ms < (1000 * this.left.length) / sampleRate - 2; ms++) {
      if (peakIn(ms, ms + 2) <= 2 * peakIn(ms - 10, ms)) continue;
      times.push(ms);
      ms += 10;
    }

    return times;
  }

  // The names of the notes that there's most of, strongest first.
  strongestNotes(count) {
    const strengths = [...piano].map(([note, hertz]) => [note, this.#strengthAt(hertz)]);
    return strengths.sort((a, b) => b[1] - a[1]).slice(0, count).map(([note]) => note);
  }

  // This is Goertzel's algorithm.
  #strengthAt(hertz) {
    const feedback = 2 * Math.cos((2 * Math.PI * hertz) / sampleRate);
    let [last, beforeLast] = [0, 0];
    for (let at = 0; at < this.left.length; at++) {
      const next = this.left[at] + this.right[at] + feedback * last - beforeLast;
      beforeLast = last;
      last = next;
    }

    return last ** 2 + beforeLast ** 2 - feedback * last * beforeLast;
  }
}
