blockquote { margin: 0.7rem 0 0; padding: 0; border: 0; color: inherit; font-size: 1.15rem; font-style: italic }

blockquote p {
  margin: 0.3rem 0 0;
  padding-left: 1em;
  line-height: 1.25;
  text-indent: -1em;
  animation: appear 0.8s calc(0.6s + var(--line) * 0.4s) backwards;
}

.hiding { margin: 0.4rem 0 0; font-size: 0.9rem }
.word { white-space: nowrap }
.word .ancient { font-size: 0.8rem; letter-spacing: 0.05em }
