section { outline: none }
ul { margin: 0; padding: 0; list-style: none }

li {
  display: flex;
  align-items: center;
  gap: 0.4rem;
  margin: 0;
  padding: 0.1rem 0;
  border-bottom: 1px solid #33261a26;
}

.uses, em { color: var(--faded-ink); font-size: 0.88rem }
em { flex: 1; line-height: 1.05; text-align: right }
em.against { color: #a3260e }
em:has(.ancient) { min-width: 35% }
em .ancient { font-size: 0.9em; font-style: normal; letter-spacing: 0.05em }
button { flex: none }
.word { flex: initial; white-space: normal; text-align: left }
.word:hover span { text-decoration: underline }

.hint { display: flex; align-items: center; gap: 0.7rem; margin-top: 0.8rem }
.hint button { background: #5b3d1b1c; box-shadow: none }
.hint p.aside { margin: 0; font-size: 0.85rem; line-height: 1.1 }
