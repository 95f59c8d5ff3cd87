.panel { gap: 10px; }
.choices { display: grid; grid-template-columns: repeat(3, 1fr); gap: 6px; }

.heading { display: flex; align-items: center; justify-content: space-between; margin-top: 6px; }
h2 { margin: 0; font-size: 15px; }
.heading .tile { width: 36px; height: 36px; }
p { margin: 0; font-size: 14px; }

/* The frames sit on a strip of dark film. */
.frames {
  display: grid;
  grid-template-columns: repeat(auto-fill, minmax(44px, 1fr));
  gap: 4px;
  padding: 6px;
  border-radius: 10px;
  background: var(--ink);
}

.frame {
  min-width: 0;
  min-height: 0;
  height: auto;
  padding: 0;
  border: 0;
  border-radius: 5px;
  background: var(--paper);
  transition: none;
}

.frame[aria-current="true"] { box-shadow: 0 0 0 3px var(--chosen); }
.frame canvas { display: block; width: 100%; }

.rhythms { display: grid; gap: 3px; margin: 0; padding: 0; font-size: 13px; }
.rhythms li { display: grid; grid-template-columns: 52px 1fr 48px; align-items: center; gap: 4px; }
.sum { text-align: end; white-space: nowrap; }
.bars { display: flex; gap: 2px; }
.bars span { flex: 1; height: 10px; border-radius: 5px; background: #2b244026; }
.bars .now { background: var(--ink); }

@media (760px < width <= 1100px) {
  .frames { grid-template-columns: repeat(12, 1fr); }
}
