@import "stet/look";

@palette { color: #ffc94a; gray: warm }

/* The page is a television broadcast, so it's dark whatever the device prefers. */
html.dark {
  --background: #101c18;
  --card: #192a24;
  --popover: #192a24;
  --muted: #22372f;
  --secondary: #22372f;
  --accent: #2b443a;
  --border: #2f473d;
  --foreground: #fbf3df;
  --muted-foreground: #b3c4b6;
  --primary: #ffc94a;
  --primary-foreground: #251a05;
  --broadcast-red: #c9302c;
  --clash: #ff6f61;
  --radius: 10px;
  --font-size: 15px;
}

/* Each step of the scale has a color, as the labels on a school's angklung often do. */
.degree-0 { --note: #ff8d7e }
.degree-1 { --note: #ffb65e }
.degree-2 { --note: #ffe270 }
.degree-3 { --note: #9fe58a }
.degree-4 { --note: #72dfd6 }
.degree-5 { --note: #93bfff }
.degree-6 { --note: #dcaaff }

.panel {
  padding: 12px 14px;
  border-radius: 14px;
  background: var(--card);
}

.eyebrow {
  margin: 0;
  color: var(--primary);
  font-size: 11px;
  font-weight: 700;
  letter-spacing: 0.1em;
  text-transform: uppercase;
}
