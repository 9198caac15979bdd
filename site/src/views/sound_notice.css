/* The field can be painted through all of this but its button. */
.sound-notice { position: absolute; inset: auto 8px 8px; display: flex; outline: none; pointer-events: none }
button { pointer-events: auto }

p {
  display: flex;
  align-items: center;
  gap: 8px;
  margin: 0;
  padding: 5px 10px;
  border-radius: var(--radius);
  background: #101c18b3;
  font-size: 14px;
  font-weight: 700;
}
