svg { width: 126px; height: 56px; margin-block: 4px; border-radius: 4px; background: #27714a }
.saved-piece { display: grid; grid-template-columns: 1fr auto }
small { display: block }
figure { margin: 0; font-size: 13px }
figcaption b { color: var(--foreground) }
figcaption p { margin: 4px 0 0; font-size: 12px; line-height: 1.25 }
figure svg { width: 100%; height: auto; aspect-ratio: 2.25 }

@media (max-width: 640px) {
  .other-pieces { order: 1; width: 100% }
}
