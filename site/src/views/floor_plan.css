.plan {
  position: relative;
  isolation: isolate;
  margin: 0 0 10px;
  overflow: hidden;
  border: 1px solid var(--border);
  border-radius: 10px;
  background: var(--texture, none), var(--floor);
}

.plan > svg { display: block; width: 100%; }

.floor-concrete {
  --floor: light-dark(#e6e4df, #2a2a28);
  --texture: radial-gradient(#8883 0.7px, transparent 1px) 0 0 / 11px 9px;
}

.floor-epoxy {
  --floor: light-dark(#dbe8ee, #1c2a33);
  --texture: linear-gradient(115deg, transparent 35%, light-dark(#fff8, #fff1) 50%, transparent 65%);
}

.floor-steel {
  --floor: light-dark(#dde0e5, #24282f);
  --texture: repeating-linear-gradient(45deg, #8882 0 1px, transparent 1px 8px);
}

.floor-rubber {
  --floor: light-dark(#d5d8d6, #1d201f);
  --texture: radial-gradient(#8883 2px, transparent 2.5px) 0 0 / 10px 10px;
}

.shelf, .carton { fill: currentColor; stroke: currentColor; stroke-linejoin: round; }
.shelf { color: light-dark(#aab3c0, #3a4350); stroke-width: 0.16; opacity: 0.6; }
.carton { color: light-dark(#dcc39b, #6b5a40); stroke-width: 0.1; opacity: 0.85; }

polyline { fill: none; stroke: var(--foreground); stroke-linecap: round; stroke-linejoin: round; }
.ahead { stroke-width: 0.05; opacity: 0.18; }
.driven { stroke-width: 0.09; opacity: 0.6; }
.skid { stroke-width: 0.7; stroke-dasharray: 0.08 0.1; stroke-linecap: butt; opacity: 0.3; }

.body { fill: #f5a524; stroke: #171b22; stroke-width: 0.06; }
.wheels { fill: #171b22; }
.cargo { fill: #fbeed5; stroke: #7a5420; stroke-width: 0.05; }
.beam { fill: #ffd95e; opacity: 0; transition: opacity 0.2s; }
.glow { fill: var(--bad); opacity: 0; transition: opacity 0.2s; }
.robot.driving .beam { opacity: 0.4; }
.robot.stopped .glow { opacity: 0.3; }
.robot.unlogged, .robot.unstarted { opacity: 0.3; }

.stem { stroke: var(--kind); stroke-width: 1.5px; vector-effect: non-scaling-stroke; }

.pin {
  --event-size: 100%;
  position: absolute;
  z-index: 1;
  display: flex;
  width: min(22px, var(--room) - 1px);
  aspect-ratio: 1;
  translate: -50% -50%;
  border-radius: 50%;
  outline: 1.5px solid var(--card);
}

.pin.behind { z-index: 0; }

figcaption {
  position: absolute;
  right: 8px;
  bottom: 8px;
  margin: 0;
  padding: 2px 9px;
  border-radius: 99px;
  background: var(--card);
  color: var(--foreground);
  font-size: 0.8rem;
  font-weight: 600;
}

figcaption.stopped { color: var(--bad); }
figcaption.driving, figcaption.docked { color: var(--good); }

@media (prefers-reduced-motion: no-preference) {
  .pin { animation: drop 0.25s ease-out; }
}

@keyframes drop { from { scale: 0; } 70% { scale: 1.4; } }
