<svg xmlns="http://www.w3.org/2000/svg" viewBox="0 0 32 32">
  <path d="M3 31V14a13 13 0 0 1 26 0v17z" fill="#e3c596"/>
  <path d="M10 12h12l-6 13z" fill="#b3261a"/>
</svg>
