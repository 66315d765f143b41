@import "stet/look";
@palette { color: #1a78c8; gray: warm }

:root {
  --radius: 12px;
  --font-sans: ui-rounded, "Nunito", "Trebuchet MS", system-ui, sans-serif;
  --paper: #fff8e8;
  --ink: #272b3d;
}

html, body { margin: 0; height: 100%; overflow: hidden; background: #2b7fd4; }
main { color: var(--ink); user-select: none; }
canvas { position: fixed; inset: 0; width: 100%; height: 100%; touch-action: none; cursor: grab; }
canvas:focus, h2:focus { outline: none; }
canvas:active { cursor: grabbing; }

.panel { background: var(--paper); border-radius: 16px; box-shadow: 0 3px 0 #d9c49a, 0 6px 18px #0a1a4040; }
.notice { position: fixed; top: 40%; left: 50%; translate: -50%; padding: 1rem 1.5rem; }

/* The buttons on the main are sized in step with the picture, but stay big enough for a finger. */
.valves {
  --size: clamp(38px, min(4.8vw, 7.8vh), 84px); --turn: max(32px, var(--size) * 0.6);
  --top: min(var(--main-level), 100% - var(--below) - 14px); --below: calc(var(--size) / 2);
}
.hole {
  position: fixed; top: var(--top); translate: -50% calc(var(--below) - 100%); pointer-events: none;
  box-sizing: border-box; max-width: calc(var(--turn) * 2 + var(--size) * 0.65); padding: 0 1px;
  display: grid; grid-template: "less more" var(--turn) "valve valve" var(--size) / 1fr 1fr;
  gap: 2px; justify-items: center;
}
.hole button {
  display: grid; place-content: center; width: 100%; height: 100%; min-width: 0; min-height: 0; padding: 0;
  color: var(--ink); box-shadow: 0 3px 8px #0008; cursor: pointer; pointer-events: auto;
  touch-action: none; font-weight: 800;
}
.hole .turn { max-width: calc(var(--turn) * 1.15); background: var(--paper); }
.hole .turn svg { stroke-width: 3; }
.hole .less { grid-area: less; justify-self: start; border-radius: 50% 4px 4px 50%; }
.hole .more { grid-area: more; justify-self: end; border-radius: 4px 50% 50% 4px; }

/* The ring has four quarters, and as many are lit as the valve is open. */
.hole .valve {
  --face: var(--paper);
  grid-area: valve; max-width: var(--size); border: calc(var(--size) / 8) solid transparent; border-radius: 50%;
  background:
    linear-gradient(var(--face) 0 0) padding-box,
    repeating-conic-gradient(from -4deg, var(--ink) 0 8deg, transparent 0 90deg) border-box,
    conic-gradient(#ffb81f calc(var(--quarters) * 90deg), var(--ink) 0) border-box;
  font-size: calc(var(--size) * 0.29); letter-spacing: -0.03em;
}
.hole .valve.shut { --face: #b3c0cc; }
.hole .valve[aria-pressed="true"] { --face: #c9352b; color: white; }
@media (hover: hover) { .hole button:hover { filter: brightness(1.12); } }
/* A tip may lie over the next button, and mustn't take its clicks. */
[role="tooltip"] { pointer-events: none; }
.sum {
  position: fixed; top: var(--top); left: 50%; translate: -50% var(--below); margin: 0; white-space: nowrap;
  pointer-events: none; color: #f6dfbd; font-size: max(11px, calc(var(--size) * 0.21)); line-height: 1.3;
  font-weight: 600;
}

.top-bar {
  position: fixed; inset: 10px 12px auto; display: flex; flex-wrap: wrap; gap: 8px;
  align-items: center; justify-content: space-between; pointer-events: none;
}
.top-bar .panel { pointer-events: auto; }
.top-bar h1 {
  display: flex; align-items: center; gap: 6px; margin: 0 8px 0 4px;
  font-size: 1.05rem; font-weight: 800; color: #1668b0;
}
.group { display: flex; align-items: center; gap: 4px; padding: 5px 8px; }
.clock { padding: 0 8px; font-weight: 700; font-variant-numeric: tabular-nums; }

.parcels { display: flex; flex: 1; flex-wrap: wrap; gap: 6px; margin: 0; padding: 0; list-style: none; }
.parcels li {
  margin: 0; padding: 4px 12px; border-radius: 99px; background: #10244a99; color: white;
  font-size: 0.85rem; font-weight: 700; white-space: nowrap;
}
.parcels .parcel-unlifted, .parcels .parcel-splashed { background: #ffd23c; color: var(--ink); }
.parcels .parcel-settling { background: var(--paper); color: var(--ink); }
.parcels .parcel-delivered { background: #23803f; }

.hint { flex: 0 0 100%; margin: 0; text-align: center; text-wrap: balance; color: white; }
.hint span { display: inline-block; padding: 4px 14px; border-radius: 14px; background: #10244ab0; }
.turn-phone {
  display: none; order: 3; align-items: center; gap: 6px; margin: 0; padding: 4px 12px; border-radius: 14px;
  background: #ffd23c; font-size: 0.78rem;
}

/* The toys stand at both ends of the street, well clear of the jets. */
.toy-box {
  position: absolute; top: 100%; inset-inline: -6px; margin-top: 8px; display: grid; gap: 7px;
  grid-auto-flow: column; grid-template-rows: repeat(4, auto); justify-content: space-between;
}
.toy-box button { justify-content: start; gap: 3px; padding-inline: 6px 9px; border: 0; font-size: 0.78rem; }
.finished {
  position: absolute; top: calc(100% + 12px); left: 50%; translate: -50%;
  width: max-content; max-width: 100%; padding: 14px 26px 18px; text-align: center;
}
.finished h2 { margin: 0; font-size: 1.5rem; font-weight: 800; }
.finished p { margin: 2px 0 10px; }

/* A narrow window or a sideways phone has room for just the title's icon. A screen reader still gets the words. */
@media (max-width: 1000px), (max-height: 500px) and (orientation: landscape) {
  .top-bar h1 span { position: absolute; clip-path: inset(50%); }
}
@media (max-width: 1000px) {
  .top-bar h1 { margin-right: 2px; }
  .hint, .parcels li { font-size: 0.78rem; }
}
@media (max-width: 640px) {
  .top-bar, .parcels { justify-content: center; }
  .parcels { order: 1; flex-basis: 100%; }
  .hint { order: 2; }
}

/* A sideways phone, or any other wide window that's as short. */
@media (max-height: 500px) and (orientation: landscape) {
  /* The controls are taller than the soil is deep. To stay off the lids they go to the very bottom, and the picture
     makes way for a strip of soil that's as deep as they still need.

     They need 86px: 32 for − and +, a gap of 2, 38 for the dial and 14 for the sum. The picture is 24.4 m high
     (art/framing.stet), and the 5.05 m below the lids are 0.207 of that. So strip + 0.207 * (100vh - strip) has to
     be at least 86px, which makes the strip 108.5px - 26.1vh. That's rounded to leave a pixel or two to spare. */
  canvas { --strip: max(0px, 110px - 26vh); height: calc(100% - var(--strip)); box-shadow: 0 30vh #33201e; }
  .valves { --top: calc(100% - var(--below) - 14px); }

  /* Nor is there any sky to spare. No upright jet or its toy reaches the window's outer sixths, so the panels keep
     to those. The news and the hint lie between them, and stay above the signs even with a row for each toy. */
  .top-bar {
    --side: calc(100vw / 6 - 6px);
    inset: 4px 4px auto; display: grid; gap: 0 4px; align-items: start;
    grid-template: "street news tools" auto "street hint tools" 1fr / var(--side) minmax(0, 1fr) var(--side);
  }
  .top-bar h1 { margin: 0; }
  .group { grid-area: street; flex-wrap: wrap; justify-content: center; gap: 0; padding: 3px; }
  .group > button { min-width: 0; height: 38px; min-height: 0; padding: 0; font-size: 0.7rem; line-height: 1.15; }
  .group > [aria-label="Street"] {
    order: -1; width: 100%; padding-inline: 3px 13px; white-space: normal;
    background-position: right 8px center, right 3px center;
  }
  .clock { padding: 0 4px; }
  .tools { grid-area: tools; }
  .tools > button { flex: 0 0 50%; flex-direction: column; gap: 0; }
  .parcels { grid-area: news; justify-content: center; gap: 0 4px; }
  .parcels li { margin-bottom: 2px; }
  .hint { grid-area: hint; }
  .parcels li, .hint span { padding: 2px 8px; font-size: 0.72rem; line-height: 1.25; vertical-align: top; }
  .toy-box { inset-inline: 0; }
  .toy-box button { max-width: var(--side); gap: 1px; padding-inline: 3px 5px; font-size: 0.7rem; }
  .toy-box svg { flex: 0 1 auto; min-width: 0; }

  /* The finish is laid out sideways too, so that it ends above the valves. */
  .finished {
    top: calc(100% + 4px); display: grid; grid-template: "heading next" "time next" / auto auto; gap: 0 14px;
    align-items: center; padding: 8px 10px 8px 16px; text-align: start;
  }
  .finished h2 { font-size: 1.2rem; }
  .finished p { margin: 0; font-size: 0.78rem; }
  .finished button { grid-area: next; }
}

/* A tall window has no room beside the street, but plenty of sky above it. */
@media (max-aspect-ratio: 3/4) {
  .toy-box { display: flex; flex-wrap: wrap; justify-content: center; }
}

/* An upright phone has its holes close together, and room beneath them. A small one has less. */
@media (max-width: 640px) and (orientation: portrait) {
  .turn-phone { display: flex; }
  .valves { --turn: clamp(32px, 10vh - 32px, 40px); --below: calc(var(--size) / 2 + var(--turn) * 2 + 12px); }
  .hole { grid-template: "valve" var(--size) "more" var(--turn) "less" var(--turn) / 100%; gap: 4px; padding-bottom: 4px; }
  .hole .more { justify-self: center; border-radius: 50% 50% 4px 4px; }
  .hole .less { justify-self: center; border-radius: 4px 4px 50% 50%; }
}
