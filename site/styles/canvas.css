/* Each kind of wire has a line of its own as well as a color. */
.kind-copied { --wire: light-dark(#83399c, #d59bea); --wire-width: 4px; --wire-dashes: none }
.kind-linked { --wire: light-dark(#1d64ad, #82b8f2); --wire-width: 2px; --wire-dashes: none }
.kind-network { --wire: light-dark(#0b7563, #5fd1bb); --wire-width: 2px; --wire-dashes: 7 6 }
.kind-build { --wire: light-dark(#85622b, #d1b184); --wire-width: 2.5px; --wire-dashes: .1 6 }

.stroke {
  fill: none;
  stroke: var(--wire);
  stroke-width: var(--wire-width);
  stroke-dasharray: var(--wire-dashes);
  stroke-linecap: round;
}

.canvas-tools { display: flex; flex-wrap: wrap; gap: .4rem; padding: .75rem 1rem .25rem; background: var(--paper) }
.find { flex: 0 1 14rem; min-width: 8rem; height: auto; min-height: 0; margin-inline-start: auto; padding-block: .15rem }
.found [role="option"] { display: flex; justify-content: space-between; gap: 1rem; overflow-wrap: anywhere }

.canvas {
  position: relative;
  flex: 1;
  min-height: 14rem;
  background: radial-gradient(var(--border) 1px, transparent 1.3px) 0 0 / 20px 20px, var(--paper);

  > svg { position: absolute; width: 100%; height: 100%; user-select: none; touch-action: none; cursor: grab }
  > svg:focus { outline: none }
  > svg:focus-visible { outline: 2px solid var(--primary-text); outline-offset: -2px }
  > .empty { position: absolute; inset: 30% 20%; pointer-events: none }
}

.wire {
  .halo { fill: none; stroke: transparent; stroke-width: 13px }
  .arrow { fill: var(--wire) }
  rect { fill: var(--card); stroke: var(--wire) }
  text { fill: var(--wire); font-size: 11.5px; font-weight: 600; text-anchor: middle }
  &.troubled .halo { stroke: color-mix(in srgb, var(--bad) 22%, transparent) }
}

.box {
  .body { fill: var(--paper); stroke: var(--muted-foreground); stroke-dasharray: 4 4 }
  .name { fill: var(--foreground); font-size: 14.5px; font-weight: 650 }
  .caption { fill: var(--muted-foreground); font-size: 12px }
  .flag { fill: var(--bad) }
  .flag-mark { stroke: var(--card); stroke-width: 2.2px; stroke-linecap: round }

  &.ships .body { fill: var(--card); stroke: var(--ink); stroke-dasharray: none; filter: drop-shadow(0 2px 2px #0002) }
  &.culprit .body { stroke: var(--bad); stroke-width: 1.6px }
  &.culprit .caption { fill: var(--bad) }
  &.product .body { fill: color-mix(in srgb, var(--ink) 12%, var(--paper)); stroke: var(--ink); stroke-dasharray: none }
  &.product .caption { fill: var(--ink) }
  &.product.ships .body { fill: var(--ink) }
  &.product.ships text { fill: var(--paper) }
}

.box, .wire, .wire .label { outline: none; cursor: pointer }
.box .ring { fill: none; stroke-width: 2.5px }
.box[aria-pressed="true"] .ring { stroke: var(--primary-text) }
.wire.stroke:focus-visible { stroke: var(--foreground); stroke-width: 4px; vector-effect: non-scaling-stroke }
.box:focus-visible .ring, .label:focus-visible rect { stroke: var(--foreground); stroke-width: 2.5px }
.wire .label[aria-pressed="true"] rect { fill: var(--wire) }
.wire .label[aria-pressed="true"] text { fill: var(--card) }

.outlet { cursor: crosshair }
.outlet .dot { fill: var(--card); stroke: var(--ink); stroke-width: 1.5px; transition: r .1s }
.outlet:hover .dot { fill: var(--ink); r: 7.7px }
.box.target .ring { stroke: var(--primary-text); stroke-dasharray: 5 3 }

/* A path that's being traced is lit, and all else fades. */
.box, .wire { transition: opacity .2s }
.crowded .box { transition: none }
.faded { opacity: .3 }
.wire.stroke.faded { opacity: 1; stroke-opacity: .3 }
.wire.lit .halo { stroke: var(--marker) }
.wire.barrier .halo { stroke: transparent }
.wire.barrier rect { fill: var(--foreground); stroke: var(--foreground) }
.wire.barrier text { fill: var(--background) }

.wire .current {
  fill: none;
  stroke: var(--wire);
  stroke-width: 8px;
  stroke-dasharray: 0 28;
  stroke-linecap: round;

  @media (prefers-reduced-motion: no-preference) { animation: travel .8s linear 8 }
}

@keyframes travel { to { stroke-dashoffset: -28 } }
