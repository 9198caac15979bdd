.tone-0 { --skin: #c98d5e }
.tone-1 { --skin: #b0744a }
.tone-2 { --skin: #daa273 }

path { stroke-linecap: round; stroke-linejoin: round }
.skin { fill: var(--skin) }
.limb { fill: none; stroke: var(--skin); stroke-width: 4.6 }
.shadow { fill: #0b2a1a55 }
.socks { stroke: #fff; stroke-width: 5; stroke-linecap: butt }
.shoes { stroke: #201a1a; stroke-width: 4.6 }
.red { fill: #cf3430 }
.white { fill: #fffdf6; stroke: #cfc8b8; stroke-width: 0.5 }
.trim { fill: var(--note) }
.hair { fill: #241a18 }
.braids { fill: none; stroke: #241a18; stroke-width: 5 }
.ribbons { stroke: var(--note); stroke-width: 2.6 }
.batik { fill: #6e3b1c }
.batik-dots { fill: none; stroke: var(--note); stroke-width: 1.8; stroke-dasharray: 0 3.3 }
.cheeks { stroke: #e8584a55; stroke-width: 4 }
.eyes { stroke: #241a18; stroke-width: 2.8 }
.line { fill: none; stroke: #3a2018; stroke-width: 1.2 }
.mouth { fill: #7c2320 }
.glasses { fill: #fff3; stroke: #241a18; stroke-width: 0.9 }
