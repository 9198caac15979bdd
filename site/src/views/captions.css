.caption { display: flex; min-height: 60px; background: #fff6df; color: #21190b }

strong {
  display: grid;
  flex: 0 0 186px;
  align-items: center;
  padding: 6px 26px 6px 16px;
  clip-path: polygon(0 0, 100% 0, calc(100% - 16px) 100%, 0 100%);
  background: var(--broadcast-red);
  color: #fff;
  font-size: 12px;
  font-style: italic;
  font-weight: 800;
  letter-spacing: 0.06em;
  line-height: 1.3;
  text-transform: uppercase;
  text-wrap: balance;
}

p { align-self: center; margin: 0; padding: 6px 14px; font-size: 17px; line-height: 1.3 }

@media (prefers-reduced-motion: no-preference) {
  p { animation: arrive 0.3s ease-out }
}

@keyframes arrive {
  from { opacity: 0.3; translate: 14px 0 }
}

@media (max-width: 640px) {
  .caption { position: relative; flex-direction: column; min-height: 104px }
  strong { flex: none; align-self: start }
  p { align-self: start; font-size: 15px }
}
