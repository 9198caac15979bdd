.sound-notice { display: grid; background: var(--muted); outline: none }

p {
  display: flex;
  flex-wrap: wrap;
  place-content: center;
  align-items: center;
  gap: 3px 8px;
  max-width: 190px;
  margin: 0;
  padding: 3px 12px;
  font-size: 14px;
  font-weight: 700;
}

@media (max-width: 640px) {
  p { max-width: none; padding-block: 6px }
}
