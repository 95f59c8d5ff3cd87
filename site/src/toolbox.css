.toolbox > div { display: grid; gap: 6px; }
.tools { grid-template-columns: repeat(4, 1fr); }
.tools > div { display: contents; }
.pens { grid-template-columns: repeat(2, 1fr); }
.nibs { grid-template-columns: repeat(3, 1fr); }
.colors { grid-template-columns: repeat(7, 1fr); }

.tools .tile { padding-inline: 0; font-size: 12px; }
.tools :global(svg) { width: 22px; height: 22px; }
.nibs .tile { grid-template-rows: 16px auto; }
.nib { width: 34px; border-radius: 99px; background: currentColor; }

.swatch {
  min-width: 0;
  min-height: 0;
  height: auto;
  aspect-ratio: 1;
  padding: 0;
  border: var(--outline);
  border-radius: 46% 54% 50% 50% / 54% 48% 52% 46%;
}

.swatch[aria-pressed="true"] { box-shadow: 0 0 0 2px var(--panel), 0 0 0 4px var(--ink); }
.no-color { grid-column: 1 / -1; grid-auto-flow: column; justify-content: center; gap: 6px; }

.xray label { font-weight: 700; }
.xray small { font-size: 13px; line-height: 1.35; }

@media (max-width: 760px) {
  .pens { grid-template-columns: repeat(4, 1fr); }
}
