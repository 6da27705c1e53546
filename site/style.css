@import "stet/look";

@palette { color: #1f56c4; gray: cool }

:root {
  --page-width: 84rem;
  --gutter: clamp(0.75rem, 2vw, 1.25rem);
  font-variant-numeric: tabular-nums;
}

body { background: light-dark(#eef1f6, #0b111c) }

/* A column of panels. */
.screen {
  display: grid;
  grid-template-columns: minmax(0, 1fr);
  gap: var(--gutter);
}

.panel {
  --background: var(--card);
  --row-background: var(--card);
  display: grid;
  grid-template-columns: minmax(0, 1fr);
  align-content: start;
  gap: 1rem;
  padding: clamp(1rem, 2vw, 1.4rem);
  border: 1px solid var(--border);
  border-radius: 0.85rem;
  background: var(--card);
}

.panel h2 { margin: 0; font-size: 1.05rem; overflow-wrap: anywhere }

/* A panel's heading, with its buttons beside it. */
.panel > header {
  display: flex;
  flex-wrap: wrap;
  align-items: center;
  justify-content: space-between;
  gap: 0.5rem 1rem;
}

.headline h2 {
  margin-bottom: 0.25rem;
  font-size: clamp(1.2rem, 2.2vw, 1.65rem);
  letter-spacing: -0.02em;
}

.headline em {
  color: var(--primary-text);
  font-style: normal;
}

dialog { width: min(36rem, 100% - 2rem); max-width: none }
dialog:modal > h2 { margin-bottom: 1rem; font-size: 1.2rem; overflow-wrap: anywhere }
fieldset .row { --gap: 0.4rem 1.1rem }

/* A field's message is drawn after its label, so each label needs a div to keep the two together. */
.field-pair {
  display: grid;
  grid-template-columns: repeat(auto-fit, minmax(10rem, 1fr));
  align-items: start;
  gap: 1rem;
}

.row-buttons { display: inline-flex }

/* Each fleet has one color all over the page. */
.fleet-0 { --fleet: light-dark(#2b4f9e, #6f95ea) }
.fleet-1 { --fleet: light-dark(#1fa3a0, #35c2b9) }
.fleet-2 { --fleet: light-dark(#f0b03a, #f2bd55) }
.fleet-3 { --fleet: light-dark(#dd5f4b, #ec7c69) }
.fleet-4 { --fleet: light-dark(#8a5fc2, #ad8be0) }
.fleet-5 { --fleet: light-dark(#7fae3f, #9bc95c) }
.fleet-6 { --fleet: light-dark(#d76ba5, #e68dbd) }
.fleet-7 { --fleet: light-dark(#6b7c8f, #98a8ba) }

.swatched::before {
  content: "";
  display: inline-block;
  width: 0.7em;
  height: 0.7em;
  margin-inline-end: 0.45em;
  border-radius: 0.2em;
  background: var(--fleet);
}
