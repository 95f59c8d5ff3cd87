.selection { position: absolute; inset: 0; pointer-events: none; }
.selection > * { position: absolute; }

/* The white shows between the dashes, so the box can be seen on any color. */
.box { border: 2px dashed var(--marked); outline: 1px solid #ffffffb0; outline-offset: -3px; }
