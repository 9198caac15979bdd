.tune { position: relative; flex: 1; min-height: 96px; border-radius: 8px; background: var(--background) }
svg { position: absolute; inset: 6px; width: calc(100% - 12px); height: calc(100% - 12px) }
.sweet { fill: #f6dfa4 }
.sour { fill: var(--clash) }
line { stroke: #fff; stroke-width: 1.5; vector-effect: non-scaling-stroke }
