@import "stet/look";
@palette { color: #1a78c8; gray: warm }

:root {
  --radius: 12px;
  --font-sans: ui-rounded, "Nunito", "Trebuchet MS", system-ui, sans-serif;
  --paper: #fff8e8;
  --ink: #272b3d;
}

html, body { margin: 0; height: 100%; overflow: hidden; background: #2b7fd4; }
main { color: var(--ink); user-select: none; }
canvas { position: fixed; inset: 0; width: 100%; height: 100%; touch-action: none; cursor: grab; }
canvas:active { cursor: grabbing; }

.panel { background: var(--paper); border-radius: 16px; box-shadow: 0 3px 0 #d9c49a, 0 6px 18px #0a1a4040; }
.notice { position: fixed; top: 40%; left: 50%; translate: -50%; padding: 1rem 1.5rem; }

/* The buttons on the main are sized in step with the picture. */
.valve, .sum { --size: clamp(34px, min(4.8vw, 7.8vh), 84px); position: fixed; }
.valve {
  display: grid; place-content: center; width: var(--size); height: var(--size); min-height: 0; padding: 0;
  translate: -50% -50%; border: calc(var(--size) / 10) solid #e3ac48; border-radius: 50%;
  background: var(--paper); color: var(--ink); box-shadow: 0 3px 8px #0008; cursor: pointer;
  font-size: calc(var(--size) * 0.36); font-weight: 800; transition: scale 0.1s;
}
.valve:hover { scale: 1.08; }
.valve[aria-pressed="true"] { background: #c9352b; border-color: #7d211b; color: white; }
.sum {
  left: 50%; translate: -50% calc(var(--size) * 0.52); margin: 0; white-space: nowrap; pointer-events: none;
  color: #f6dfbd; font-size: max(11px, calc(var(--size) * 0.21)); line-height: 1.3; font-weight: 600;
}
