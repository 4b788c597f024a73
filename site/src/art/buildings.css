.paint-0 { --paint: #f2b5a0 }
.paint-1 { --paint: #f7dc9c }
.paint-2 { --paint: #a9d3c5 }
.paint-3 { --paint: #e6bfd2 }
.paint-4 { --paint: #b3c8e6 }

/* The town hall is floodlit. */
.stone { --paint: #e3cfa9; --dusk-share: 15%; --window-frame: #fff3d6 }

.wall { fill: color-mix(in oklab, var(--paint), var(--dusk) var(--dusk-share)) }
.trim { fill: color-mix(in oklab, var(--paint) 25%, var(--trim)) }
.column { fill: var(--window-frame) }
.window { fill: var(--window); stroke: var(--window-frame); stroke-width: 4 }

.roofline {
  fill: none;
  stroke: color-mix(in oklab, var(--paint) 25%, var(--trim));
  stroke-width: 8;
  stroke-linecap: round;
  stroke-linejoin: round;
}

.shop-name {
  fill: var(--cream);
  font: bold 14px var(--font-heading);
  letter-spacing: 2px;
  text-anchor: middle;
}
