.paper {
  position: relative;
  border: var(--outline);
  border-radius: 18px;
  box-shadow: 6px 7px 0 var(--shadow);
  overflow: hidden;
  background: var(--paper) radial-gradient(circle, #2b244020 1px, transparent 1.5px) center / 5% 5%;
}

canvas {
  display: block;
  width: 100%;
  aspect-ratio: 1;
  touch-action: none;
  user-select: none;
}

.aiming { cursor: crosshair; }
.moving { cursor: move; }
.falling { cursor: nwse-resize; }
.rising { cursor: nesw-resize; }
.turning { cursor: grab; }

.hint { margin: 14px 0 0; font-size: 14px; text-align: center; }

.invitation {
  position: absolute;
  inset: 0;
  display: grid;
  place-items: center;
  margin: 0;
  color: #6f6884;
  font-size: 22px;
  font-weight: 700;
  pointer-events: none;
}

@media (max-width: 760px) {
  .hint { margin-top: 10px; font-size: 12px; }
}
