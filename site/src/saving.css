.saving { width: min(620px, 100vw - 24px); max-width: none; }

.top { display: grid; grid-template-columns: 3fr 2fr; align-items: start; gap: 16px; }

.checkered {
  border: var(--outline);
  border-radius: 12px;
  background: repeating-conic-gradient(#bdb4d8 0 25%, #cdc6e3 0 50%) 0 0 / 20px 20px;
}

.preview { overflow: hidden; }
.preview canvas { display: block; width: 100%; }
.strip { overflow-x: auto; }
.strip canvas { display: block; max-width: none; width: auto; height: 80px; }

.options, .options > div { display: grid; gap: 6px; }
.options { gap: 14px; }
h3 { margin: 0; font-size: 14px; }
.measures { font-size: 13px; }
