nav { display: flex; gap: 0.35rem }

a {
  position: relative;
  display: grid;
  place-items: center;
  width: 2.3rem;
  height: 2.6rem;
  border-radius: 1.1rem 1.1rem 0.25rem 0.25rem;
  background: #ffffff12;
  color: #cbbba4;
  text-decoration: none;
  transition: background 0.2s;
}

a:hover { background: #ffffff2b }
a.read { background: var(--rock); color: var(--ink) }
a[aria-current] { box-shadow: 0 0 0 1px #1a1410, 0 0 0 3px var(--gold) }

.pips { position: absolute; bottom: 0; color: #27561a; line-height: 0.7 }
