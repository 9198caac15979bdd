/* The width follows the window's height, so that the whole field fits on the first screen. */
main {
  display: grid;
  grid-template-columns: minmax(0, 1fr) 284px;
  gap: 10px 14px;
  max-width: max(1180px, 164vh);
  margin: 0 auto;
  padding: 12px 18px 40px;
}

.stage {
  container-type: inline-size;
  grid-column: 1;
  align-self: start;
  overflow: hidden;
  border-radius: 14px;
  box-shadow: 0 12px 40px #0007;
}

@media (max-width: 1080px) {
  main { grid-template-columns: minmax(0, 1fr); padding-inline: 8px }
}
