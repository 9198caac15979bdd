svg { position: absolute; inset: 0; width: 100%; height: calc(100% - var(--scenery-lift, 0px)) }
