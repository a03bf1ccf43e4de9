/* layouts.css changes these to suit the window. */

main {
  display: grid;
  grid-template-columns: minmax(0, 1fr) 21rem;
  gap: 1.75rem;
  width: 100%;
  max-width: var(--page-width);
  margin: 0 auto;
  padding: 0.25rem 1.5rem 1.25rem;
}

.floor { display: flex; flex-direction: column; gap: 1.1rem }

hgroup { text-align: center }
hgroup h2 { margin: 0; font-size: 1.6rem; font-weight: 400; outline: none }
hgroup p { margin: 0; font-style: italic }

/* The floor sets the height, and a full notebook scrolls. */
.notebook {
  display: flex;
  flex-direction: column;
  gap: 1.4rem;
  contain: size;
  overflow-y: auto;
  padding: 1.1rem 1.25rem 1.1rem 1.6rem;
  border-radius: 0.25rem 0.9rem 0.9rem 0.25rem;
  background: linear-gradient(90deg, #5b3d1b40, #5b3d1b0d 0.9rem, transparent 3rem) var(--paper);
  box-shadow: 3px 3px 0 #c9b78f, 8px 16px 24px #0008;
  color: var(--ink);
}

.notebook :global(header) {
  display: flex;
  align-items: baseline;
  justify-content: space-between;
  padding-bottom: 0.2rem;
  border-bottom: 2px solid var(--ink);
}

.notebook :global(h2) { margin: 0; font-size: 1.2rem }
.notebook :global(.aside) { margin: 0.5rem 0 0; color: var(--faded-ink); font-size: 0.92rem; font-style: italic; line-height: 1.3 }
