@import "stet/look";

@palette { color: #d93a32; gray: warm }

/* The page is a sunny desk in any light, since the ink and the colors are chosen for pale paper. */
:root {
  color-scheme: light;
  --ink: #2b2440;
  --desk: #fbe9cf;
  --panel: #fff5e4;
  --paper: #fffcf5;
  --chosen: #ffd83d;
  --marked: #1f5fe0;
  --shadow: #2b244024;
  --outline: 2px solid var(--ink);
  --radius: 12px;
  --font-sans: ui-rounded, "SF Pro Rounded", Nunito, "Trebuchet MS", system-ui, sans-serif;
}

html, body, .studio { background: var(--desk); color: var(--ink); }

/* The sheet is as big as the window allows, with a panel on each side. */
.studio {
  --panel-width: 256px;
  --sheet-width: clamp(340px, min(100dvh - 140px, 100vw - 2 * var(--panel-width) - 88px), 920px);
  width: fit-content;
  margin: auto;
  padding: 0 16px 12px;
}

.studio > main {
  display: grid;
  grid-template-columns: var(--panel-width) var(--sheet-width) var(--panel-width);
  align-items: start;
  gap: 20px;
}

.panel {
  display: grid;
  gap: 16px;
  padding: 14px;
  border: var(--outline);
  border-radius: 18px;
  background: var(--panel);
  box-shadow: 4px 5px 0 var(--shadow);
}

.actions > button, dialog footer button, .confirm-buttons button {
  border: var(--outline);
  background: var(--paper);
  box-shadow: 2px 3px 0 var(--shadow);
  font-weight: 700;
}

.actions > .main, dialog footer .main, .confirm-buttons .danger {
  background: var(--primary);
  color: white;
}

.actions > button:hover:enabled,
dialog footer button:hover:enabled,
.confirm-buttons button:hover:enabled {
  background: var(--chosen);
  color: var(--ink);
}

dialog { border: var(--outline); border-radius: 18px; background: var(--panel); color: var(--ink); }

/* One of several choices, with a picture above its name. */
.tile {
  display: grid;
  place-items: center;
  gap: 2px;
  min-width: 0;
  height: auto;
  padding: 6px 4px;
  border: 2px solid #2b244026;
  background: var(--paper);
  box-shadow: none;
  color: var(--ink);
  font-size: 13px;
  font-weight: 700;
}

.tile:hover:enabled { border-color: var(--ink); }
.tile[aria-pressed="true"] { border-color: var(--ink); background: var(--chosen); }

/* On a tablet the loop's panel goes below the others, and on a phone the sheet comes first. */
@media (max-width: 1100px) {
  .studio {
    --sheet-width: clamp(300px, min(100dvh - 140px, 100vw - var(--panel-width) - 68px), 920px);
    max-width: calc(var(--panel-width) + var(--sheet-width) + 52px);
  }

  .studio > main { grid-template-columns: var(--panel-width) var(--sheet-width); }
  .studio > main > :last-child { grid-column: 1 / -1; }
}

@media (max-width: 760px) {
  .studio { width: auto; max-width: 560px; padding-inline: 12px; }
  .studio > main { grid-template-columns: minmax(0, 1fr); gap: 10px; }
  .easel { order: -1; }
  .panel { gap: 10px; padding: 10px; }
}
