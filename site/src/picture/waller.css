.waller { pointer-events: none; stroke-linecap: round; stroke-linejoin: round }
.morag { --jersey: #2b8fd6; --sleeve: #5cb4f0; --hat: #1c5c94 }
.derek { --jersey: #e46a24; --sleeve: #ff9450; --hat: #5b4a36 }

.shadow { fill: #0003 }
.leg { fill: none; stroke: #353c4e; stroke-width: 135 }
.boot { fill: none; stroke: #1f3526; stroke-width: 110 }
.jersey { stroke: var(--jersey); stroke-width: 270 }
.arm { fill: none; stroke: var(--sleeve); stroke-width: 95 }
.skin { fill: #efbf9b }
.eye { fill: #222 }
.hat { fill: var(--hat) }
.plait { fill: none; stroke: #b5532a; stroke-width: 55 }
.beard { fill: #6d5a48 }
.haft { stroke: #b98a4d; stroke-width: 26 }
.hammer { stroke: #2c3038; stroke-width: 60; stroke-linecap: butt }
.mug { fill: white }
.steam { fill: none; stroke: #fffb; stroke-width: 14 }
