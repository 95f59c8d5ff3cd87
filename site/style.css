@import "stet/look";

@palette { color: #e8453c; gray: warm }

:root {
  --paper: #fffaf0;
  --line: light-dark(#2b2440, #0e0b18);
  --outline: 2px solid var(--line);
  --shadow: light-dark(#2b244026, #00000059);
}

.studio { max-width: 640px; margin: auto; }
