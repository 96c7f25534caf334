.axis { position: relative; height: 20px; color: var(--muted-foreground); font-size: 0.72rem; }
.axis span { position: absolute; translate: -50%; white-space: nowrap; }

.axis span::after {
  content: "";
  position: absolute;
  top: 16px;
  left: 50%;
  height: 4px;
  border-left: 1px solid var(--input);
}

.axis .zero { color: var(--foreground); font-weight: 700; }

/* A unit is a pixel, unless the badges have to shrink to fit side by side. */
.lane {
  --unit: min(1px, 100% / var(--room));
  --free: 0px;
  position: relative;
  isolation: isolate;
  display: block;
  height: 42px;
}

.lane > :global(*) { position: absolute; top: 50%; translate: 0 -50%; }

/* Such a lane isn't laid out until it's near the screen. Its badges may still overhang its ends. */
.crowded { content-visibility: auto; overflow-clip-margin: 16px; }

.rule { height: 100%; border-left: 1px solid var(--border); }

.playhead {
  z-index: 5;
  height: 32px;
  border-left: 2px solid var(--primary-text);
  margin-left: -1px;
}

.moving { height: 2px; background: color-mix(in srgb, var(--muted-foreground) 40%, var(--card)); }

.standing {
  height: 4px;
  background: radial-gradient(circle, var(--bad) 1.2px, var(--card) 1.7px) 0 50% / 6px 4px;
}

.unlogged {
  height: 26px;
  border-left: 2px solid var(--muted-foreground);
  background: repeating-linear-gradient(135deg, #8885 0 1.5px, transparent 1.5px 6px);
}

.finished { height: 34px; border-left: 4px double var(--muted-foreground); }

.wait { height: 14px; border: 1px dashed color-mix(in srgb, var(--kind) 65%, var(--card)); }

.wait.arrived {
  height: 6px;
  border: 0;
  background: color-mix(in srgb, var(--kind) 60%, var(--card));
}

.wait.unknown { --kind: var(--muted-foreground); }

/* A callout is at its true time, unless it has to clear the one before or leave room for those after. */
.callout, .later-callouts { display: contents; }

.callout {
  --wanted: max(var(--at), var(--free));
  --left: min(var(--wanted), 100% - var(--later) * var(--unit));
}

.later-callouts { --free: var(--wanted) + var(--gap) * var(--unit); }

.tick {
  position: absolute;
  top: 1px;
  left: var(--at);
  height: 4px;
  border-left: 2px solid var(--kind);
  translate: -50%;
}

/* One of these two has a width, depending on which way the badge has moved. */
.leader::before, .leader::after {
  content: "";
  position: absolute;
  top: 4px;
  height: 6px;
  background: linear-gradient(
    var(--across),
    transparent calc(50% - 1px),
    var(--kind) 50%,
    transparent calc(50% + 1px)
  );
}

.leader { display: contents; }
.leader::before { --across: to top right; left: var(--at); right: calc(100% - var(--left)); }
.leader::after { --across: to top left; left: var(--left); right: calc(100% - var(--at)); }

/* lane.stet leaves room for these badges: its bold_size is the 22 here, its faint_size the 16, and its
   ringed_size a spoiler's 22 with 3.5 on each side. */
.lane .mark {
  --event-size: 100%;
  position: absolute;
  top: 50%;
  left: var(--left);
  display: flex;
  width: calc(var(--size, 22) * var(--unit));
  min-height: 0;
  aspect-ratio: 1;
  translate: -50% -50%;
  border-radius: 50%;
  outline: 1.5px solid var(--card);
}

.mark.used { z-index: 2; }
.mark.spoiler { z-index: 3; box-shadow: 0 0 0 3.5px var(--foreground); }
.mark.bystander { --size: 16; z-index: 1; }

.mark.spotlit {
  --size: 20;
  z-index: 4;
  box-shadow: 0 0 0 4px color-mix(in srgb, var(--foreground) 22%, transparent);
}

.mark.deadline { --size: 20; z-index: 1; }
.mark.behind { z-index: 0; }
