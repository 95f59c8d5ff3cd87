header {
  display: flex;
  flex-wrap: wrap;
  align-items: center;
  justify-content: space-between;
  gap: 4px 16px;
  padding-block: 12px;
}

.actions { display: flex; flex-wrap: wrap; justify-content: center; gap: 8px; }

h1 {
  display: grid;
  grid-template-columns: 604fr 290fr;
  flex: 1 1 320px;
  max-width: 600px;
  margin: 0;
}

@media (max-width: 760px) {
  header { justify-content: center; padding-block: 8px 12px; }
  .actions { gap: 6px; }
  .actions > :global(button:not(.icon)) { padding-inline: 8px; font-size: 13px; }
}
