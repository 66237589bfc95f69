.sky { fill: #a8d4ee }
.dusk { fill: #f7c58d }
.overcast { fill: #a9b4c6 }
.cloud { stroke: #fffc; stroke-width: 75; stroke-linecap: round }
.far { fill: #8ba5ab }
.near { fill: #8fb07c }
.meadow { fill: #7ba75c }
.field-walls { fill: none; stroke: #6d8068; stroke-width: 14 }
.trunk { stroke: #55543f; stroke-width: 22 }
.leaves { fill: #5a8455 }
.turf { fill: #5b9143 }
.mown { fill: #669e4b }
.snow { fill: #eef5fb }
.gatepost { fill: #86806f; stroke: #2b2824; stroke-width: 6 }
.tooling { stroke: #0002; stroke-width: 9; stroke-linecap: round }
.tuft { stroke: #47792f; stroke-width: 16; stroke-linecap: round }

@media (prefers-reduced-motion: reduce) {
  .snow, .overcast { fill-opacity: 0.2 }
}
