@import "stet/look";

@palette { color: #d9560b; gray: cool; buttons: ink }

:root {
  --font-size: 14px;
  --radius: 8px;
  --backdrop: light-dark(#f1f2f5, #0d1015);
  --ribbon: light-dark(#f5a524, #d98f16);
  --good: light-dark(#15803d, #4ade80);
  --bad: light-dark(#cf2b2b, #f87171);
}

html, body { background: var(--backdrop); }

.kind-turn { --kind: light-dark(#6d47d9, #a78bfa); }
.kind-ramp { --kind: light-dark(#8a6a45, #c9a97e); }
.kind-shift { --kind: light-dark(#c92a86, #f472b6); }
.kind-slip { --kind: light-dark(#cf7400, #fbbf24); }
.kind-traction { --kind: light-dark(#15903f, #4ade80); }
.kind-obstacle { --kind: light-dark(#2563eb, #6ea8fe); }
.kind-stop { --kind: light-dark(#d92d2d, #f87171); }
.kind-restart { --kind: light-dark(#0d8f85, #2dd4bf); }
.kind-dropout { --kind: light-dark(#526077, #a3b1c6); }
.kind-reconnect { --kind: light-dark(#0888bd, #38bdf8); }
.kind-help { --kind: light-dark(#a21caf, #e879f9); }
.kind-dock { --kind: light-dark(#5b8209, #a3e635); }

.panel { border: 1px solid var(--border); border-radius: 12px; background: var(--card); }
