@import "stet/look";

@palette { color: #f5b942 }

/* The page is a dance at night, so it's dark whatever the device prefers. */
:root.dark {
  --background: #191325;
  --card: #241c35;
  --popover: #2b2240;
  --muted: #2f2545;
  --accent: #3a2e55;
  --secondary: #3a2e55;
  --border: #403460;
  --foreground: #f8f0e3;
  --muted-foreground: #c0b4d3;
  --primary: #ffc95c;
  --primary-foreground: #2a1a05;
  --primary-text: #ffc95c;
  --lamplight: #ffe2a0;
  --left-feet: #ff8a7a;
  --loop: #8fd3ff;
  --font-heading: "Iowan Old Style", "Palatino Linotype", Palatino, Georgia, serif;
  --radius: 10px;
}

body {
  background: radial-gradient(70rem 45rem at 28% 24rem, #33214a, transparent) no-repeat var(--background);
}

h2 { font: 700 1.35rem / 1.25 var(--font-heading); }
h2, p { margin: 0; }

.panel {
  display: grid;
  grid-template-columns: minmax(0, 1fr);
  gap: 0.7rem;
  padding: 0.9rem 1.1rem 1.1rem;
  border: 1px solid var(--border);
  border-radius: 16px;
  background: var(--card);
}

.panel > header {
  display: flex;
  flex-wrap: wrap;
  align-items: center;
  gap: 0.2rem 0.75rem;
}

/* A tooltip lies over other controls, so the mouse goes through it. */
.tip { pointer-events: none; }
