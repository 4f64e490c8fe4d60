@import "stet/look";
@palette { color: #e8b04a }

html, body { margin: 0; height: 100%; overflow: hidden; background: #0e0c20; }
canvas { position: fixed; inset: 0; width: 100%; height: 100%; touch-action: none; }
.no-gpu { position: fixed; top: 45%; left: 50%; translate: -50%; }
canvas { cursor: crosshair; }
main { color: #efe6d6; user-select: none; }

.marquee {
  position: fixed; inset: 0 0 auto; padding: 1rem 1.5rem; pointer-events: none;
  display: flex; flex-wrap: wrap; gap: 0.25rem 2rem; justify-content: space-between;
  text-shadow: 0 1px 6px #0e0c20;
}
.marquee h1 { margin: 0; font: italic 700 clamp(1.3rem, 3vw, 2.1rem)/1.2 Georgia, serif; color: #ffd27d; text-shadow: 0 0 18px #e8801e88; }
.marquee p { margin: 0; font-size: 0.85rem; color: #bdb3d9; }
.marquee dl { display: flex; gap: 1.5rem; margin: 0; }
.marquee dt { font-size: 0.65rem; letter-spacing: 0.12em; text-transform: uppercase; color: #bdb3d9; }
.marquee dd { margin: 0; font-size: 1.4rem; line-height: 1.2; font-variant-numeric: tabular-nums; }
.flung dd { color: #ff7ba3; }

.toolbar { position: fixed; inset: auto 0.5rem 0.75rem; display: grid; gap: 0.4rem; justify-items: center; pointer-events: none; }
.hint { margin: 0; font-size: 0.85rem; text-align: center; color: #bdb3d9; text-shadow: 0 1px 6px #0e0c20; }
.panel {
  display: flex; flex-wrap: wrap; gap: 0.25rem 0.75rem; align-items: center; justify-content: center;
  padding: 0.4rem 0.75rem; border: 1px solid #e8b04a44; border-radius: 0.9rem;
  background: #17132be6; pointer-events: auto;
}
.panel > label { display: flex; gap: 0.4rem; align-items: center; font-size: 0.8rem; }
.panel > label input { width: 5.5rem; }
.panel .together { display: flex; align-items: center; }
.panel select { width: 10rem; margin-right: 0.25rem; text-overflow: ellipsis; background-color: #262044; }
.panel .segmented { background: #262044; }
.panel .segmented [aria-pressed=true] { background: #e8b04a; color: #20140a; }

/* Notices stay clear of the toolbar, and the fair can be seen playing behind a dialog. */
.toasts { --toasts-inset: 6rem 1rem auto auto; }
.toast, dialog { border: 1px solid #e8b04a44; background: #17132b; color: #efe6d6; }
dialog { border-radius: 0.9rem; user-select: text; overflow-wrap: anywhere; }
dialog::backdrop { background: #0e0c2066; backdrop-filter: none; }
dialog h2 { font: italic 700 1.3rem/1.2 Georgia, serif; color: #ffd27d; }
dialog h3 { font-size: 0.9rem; }
dialog input { background-color: #262044; }
dialog .list li { flex-wrap: nowrap; align-items: center; justify-content: space-between; padding-block: 0.15rem; }

/* On a phone, upright or on its side, the controls close up so as to take no more rows. */
@media (max-width: 1100px) {
  .panel .segmented button { padding-inline: 0.375rem; }
  .panel { column-gap: 0.4rem; padding-inline: 0.4rem; }
  .panel > label input { width: 4.25rem; }
  .panel select { width: 7.9rem; margin-right: 0; }
}

@media (max-width: 600px) {
  .marquee { padding: 0.5rem 1rem; }
  .marquee dl div { display: flex; gap: 0.4rem; align-items: baseline; }
  .marquee dd { font-size: 0.9rem; }
  .marquee p, .hint { font-size: 0.7rem; }
}

/* The tools fill a row. So do the sliders, which is lower than one that has a button in it. */
@media (max-width: 450px) {
  .panel .segmented, .panel .segmented button { flex-grow: 1; }
  .panel > label { flex: 1 1 40%; margin-inline: 0.3rem; min-width: 0; }
  .panel > label input { flex: 1; min-width: 0; }
  .panel select { width: min(10rem, 100vw - 13.5rem); }
}

@media (max-width: 350px) {
  .panel .segmented button { padding-inline: 0.2rem; }
}
