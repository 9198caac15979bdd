.save-notice { display: grid; background: var(--primary); color: var(--primary-foreground) }

p {
  display: flex;
  flex-wrap: wrap;
  place-content: center start;
  align-items: center;
  gap: 1px 8px;
  max-width: 160px;
  margin: 0;
  padding: 3px 10px;
  font-size: 12px;
  line-height: 1.2;
}

b { display: flex; align-items: center; gap: 5px; font-size: 14px }

/* With no room beside the caption, it goes just under the field, which stays where it is. */
@media (max-width: 1080px) {
  .save-notice { grid-area: 1 / 1 / auto / -1 }
  p { max-width: none; padding-block: 6px }
}
