header {
  display: flex;
  flex-wrap: wrap;
  align-items: center;
  gap: 0.25rem 0.5rem;
  max-width: var(--page-width);
  min-height: 4rem;
  margin: 0 auto;
  padding: 0.5rem 1.5rem;
}

h1 {
  margin: 0 auto 0 0;
  color: var(--gold);
  font-size: clamp(0.85rem, 3.8vw, 1.2rem);
  font-weight: 400;
  letter-spacing: 0.12em;
  text-transform: uppercase;
  word-spacing: 0.25em;
  animation: open-spaces 0.9s 0.8s backwards var(--shoulder);
}

@keyframes open-spaces {
  from { word-spacing: -0.37em }
}

@media (width <= 860px) {
  header { padding: 0.25rem 0.6rem 0.6rem }
  header :global(nav) { order: 1; justify-content: center; width: 100% }
}

/* A phone that's on its side needs the height for the stone. */
@media (800px <= width <= 860px) and (height <= 540px) {
  header { min-height: 0; padding-bottom: 0.25rem }
  header :global(nav) { order: 0; width: auto }
}
