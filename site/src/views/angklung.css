path { stroke-linecap: round; stroke-linejoin: round }
.posts { fill: none; stroke: #7c4d1c; stroke-width: 1.4 }
.base { fill: #c98d3c; stroke: #6d4216; stroke-width: 0.6 }
.tube { fill: #f2c56b; stroke: #7c4d1c; stroke-width: 0.6 }
.hollow { fill: #4a2b0e }
.slots { stroke: #4a2b0e; stroke-width: 1.7 }
.shine { stroke: #ffeab4; stroke-width: 0.9 }
.joint { fill: none; stroke: #a9742c; stroke-width: 0.7 }
.rattan { stroke: var(--note); stroke-width: 2.2 }
