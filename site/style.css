@import "stet/look";
@palette { color: #1a78c8; gray: warm }

:root {
  --radius: 12px;
  --font-sans: ui-rounded, "Nunito", "Trebuchet MS", system-ui, sans-serif;
  --paper: #fff8e8;
  --ink: #272b3d;
}

html, body { margin: 0; height: 100%; overflow: hidden; background: #2b7fd4; }
main { color: var(--ink); user-select: none; }
canvas { position: fixed; inset: 0; width: 100%; height: 100%; touch-action: none; cursor: grab; }
canvas:focus, h2:focus { outline: none; }
canvas:active { cursor: grabbing; }

.panel { background: var(--paper); border-radius: 16px; box-shadow: 0 3px 0 #d9c49a, 0 6px 18px #0a1a4040; }
.notice { position: fixed; top: 40%; left: 50%; translate: -50%; padding: 1rem 1.5rem; }

/* The buttons on the main are sized in step with the picture. */
.valve, .sum { --size: clamp(34px, min(4.8vw, 7.8vh), 84px); position: fixed; }
.valve {
  display: grid; place-content: center; width: var(--size); height: var(--size); min-height: 0; padding: 0;
  translate: -50% -50%; border: calc(var(--size) / 10) solid #e3ac48; border-radius: 50%;
  background: var(--paper); color: var(--ink); box-shadow: 0 3px 8px #0008; cursor: pointer;
  font-size: calc(var(--size) * 0.36); font-weight: 800; transition: scale 0.1s;
}
.valve:hover { scale: 1.08; }
.valve[aria-pressed="true"] { background: #c9352b; border-color: #7d211b; color: white; }
.sum {
  left: 50%; translate: -50% calc(var(--size) * 0.52); margin: 0; white-space: nowrap; pointer-events: none;
  color: #f6dfbd; font-size: max(11px, calc(var(--size) * 0.21)); line-height: 1.3; font-weight: 600;
}

.top-bar {
  position: fixed; inset: 10px 12px auto; display: flex; flex-wrap: wrap; gap: 8px;
  align-items: center; justify-content: space-between; pointer-events: none;
}
.top-bar .panel { pointer-events: auto; }
.top-bar h1 {
  display: flex; align-items: center; gap: 6px; margin: 0 8px 0 4px;
  font-size: 1.05rem; font-weight: 800; color: #1668b0;
}
.group { display: flex; align-items: center; gap: 4px; padding: 5px 8px; }
.clock { padding: 0 8px; font-weight: 700; font-variant-numeric: tabular-nums; }

.parcels { display: flex; flex: 1; flex-wrap: wrap; gap: 6px; margin: 0; padding: 0; list-style: none; }
.parcels li {
  margin: 0; padding: 4px 12px; border-radius: 99px; background: #10244a99; color: white;
  font-size: 0.85rem; font-weight: 700; white-space: nowrap;
}
.parcels .parcel-unlifted, .parcels .parcel-splashed { background: #ffd23c; color: var(--ink); }
.parcels .parcel-settling { background: var(--paper); color: var(--ink); }
.parcels .parcel-delivered { background: #23803f; }

.hint { flex: 0 0 100%; margin: 0; text-align: center; text-wrap: balance; color: white; }
.hint span { display: inline-block; padding: 4px 14px; border-radius: 14px; background: #10244ab0; }
.toy-box { order: 3; flex-wrap: wrap; justify-content: center; margin: 0 auto; }
.finished {
  position: absolute; top: calc(100% + 12px); left: 50%; translate: -50%;
  width: max-content; max-width: 100%; padding: 14px 26px 18px; text-align: center;
}
.finished h2 { margin: 0; font-size: 1.5rem; font-weight: 800; }
.finished p { margin: 2px 0 10px; }

@media (max-width: 1000px) {
  .top-bar h1 span { position: absolute; clip-path: inset(50%); }
  .top-bar h1 { margin-right: 2px; }
  .hint, .parcels li { font-size: 0.78rem; }
}
@media (max-width: 640px) {
  .top-bar, .parcels { justify-content: center; }
  .parcels { order: 1; flex-basis: 100%; }
  .hint { order: 2; }
}
