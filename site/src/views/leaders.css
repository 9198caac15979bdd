section { display: grid; align-content: space-between; gap: 7px }
header, h3, li { display: flex; align-items: center; justify-content: space-between }
.clock, small { color: var(--muted-foreground); font-size: 12px; font-weight: 400 }
h3 { margin: 0 0 2px; font-size: 13px }
ol { display: grid; gap: 2px; margin: 0; padding: 0 }

li {
  height: clamp(19px, min(2.7vh, 1.8vw), 28px);
  margin: 0;
  padding-inline: 7px;
  border-radius: 4px;
  background: linear-gradient(var(--bar), var(--bar)) 0 0 / 0 100% no-repeat var(--muted);
  font-size: 13px;
  font-variant-numeric: tabular-nums;
}

#board-playing_time { --bar: #2c7b50 }
#board-partnership { --bar: #2b6f8f }
#board-wait { --bar: #a2502a }
