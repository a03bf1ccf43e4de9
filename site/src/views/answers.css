ol { display: flex; flex-wrap: wrap; gap: 0.35rem; margin: 0.6rem 0 0; padding: 0; list-style: none }
li { margin: 0 }

.answer {
  display: block;
  width: 100%;
  padding: 0.15rem 0.5rem;
  border-radius: 0.3rem;
  background: #9c2f1a18;
  color: #852a17;
  font-size: 0.9rem;
  white-space: normal;
}

.answer.is-yes { background: #3f7a2626; color: #27561a }
.answer:hover { box-shadow: 0 0 0 1px currentColor }

.flag { display: block; padding-inline: 0.5rem; color: #a3260e; font-size: 0.8rem; font-weight: 700; line-height: 1.3 }
.flag.is-quiet { color: var(--faded-ink); font-style: italic; font-weight: 400 }
