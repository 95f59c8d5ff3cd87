.selection { position: absolute; inset: 0; pointer-events: none; }
.selection > * { position: absolute; }

/* The white shows between the dashes, so the box can be seen on any color. */
.box { border: 2px dashed var(--marked); outline: 1px solid #ffffffb0; outline-offset: -3px; }

.handle {
  width: 14px;
  height: 14px;
  translate: -50% -50%;
  border: 2px solid var(--marked);
  border-radius: 3px;
  background: white;
}

.turner { display: grid; place-items: center; width: 22px; height: 22px; border-radius: 50%; }
.turner :global(svg) { width: 13px; height: 13px; color: var(--marked); stroke-width: 3; }

.measure {
  position: absolute;
  top: 10px;
  left: 50%;
  translate: -50%;
  margin: 0;
  padding: 2px 12px;
  border-radius: 99px;
  background: var(--ink);
  color: white;
  font-size: 18px;
  font-weight: 700;
  pointer-events: none;
}
