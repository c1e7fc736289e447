.shapes { position: absolute; width: 0; height: 0; }

.limbs {
  fill: none;
  stroke: currentColor;
  stroke-width: 1.3;
  stroke-linecap: round;
  stroke-linejoin: round;
}
.body { fill: currentColor; }
.front { fill: black; opacity: 0.3; }
.grooves { fill: none; stroke: black; stroke-width: 0.6; opacity: 0.38; }
.pits { stroke: black; stroke-dasharray: 1 2; opacity: 0.4; }
.bands { fill: none; stroke: #fff3cf; stroke-width: 1.6; opacity: 0.55; }
.pin { fill: #f4e7bd; stroke: rgb(0 0 0 / 0.5); stroke-width: 0.5; }
