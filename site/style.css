@import "stet/look";
@palette { color: #e8b04a }

html, body { margin: 0; height: 100%; overflow: hidden; background: #0e0c20; }
canvas { position: fixed; inset: 0; width: 100%; height: 100%; touch-action: none; }
.no-gpu { position: fixed; top: 45%; left: 50%; translate: -50%; }
