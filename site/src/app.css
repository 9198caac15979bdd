/* The width follows the window's height, so that the field and its verses fit on the first screen. */
main {
  display: grid;
  grid-template-columns: minmax(0, 1fr) 284px;
  grid-template-rows: auto auto 1fr;
  gap: 10px 14px;
  max-width: max(1180px, 155vh);
  margin: 0 auto;
  padding: 12px 18px 40px;
}

.stage {
  container-type: inline-size;
  grid-column: 1;
  align-self: start;
  overflow: hidden;
  border-radius: 14px;
  box-shadow: 0 12px 40px #0007;
}

.strip { display: grid; grid-template-columns: minmax(0, 1fr) auto auto }

aside {
  display: grid;
  grid-area: 2 / 2 / span 2;
  grid-template-columns: repeat(auto-fit, minmax(270px, 1fr));
  gap: 10px;
}

@media (max-width: 1080px) {
  main { grid-template-columns: minmax(0, 1fr); padding-inline: 8px }
  aside { grid-area: auto }
}

/* A finger on the field paints. So where the field can fill the screen, the margin beside it is wide
   enough to scroll from: 44 pixels, and 20 more since a touch that just misses the field goes to it. */
@media (max-width: 1080px) and (max-height: 600px) and (orientation: landscape) {
  .stage { margin-right: 56px }
}

@media (max-width: 640px) {
  .strip { grid-template-columns: minmax(0, 1fr) }
}
