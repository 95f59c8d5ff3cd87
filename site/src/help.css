.help { width: min(620px, 100vw - 24px); max-width: none; }
h2:focus { outline: none; }
ul { padding-inline-start: 20px; }

@media (min-width: 761px) {
  .keys { display: block; columns: 3; column-gap: 24px; font-size: 13px; }
  .keys > :global(*) { break-inside: avoid; }
}
