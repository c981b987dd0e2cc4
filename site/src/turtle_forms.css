.number-field { display: grid; grid-template-columns: minmax(0, 1fr) auto auto; gap: .5rem; align-items: start }
.number-field button { width: 3.25rem; height: 2.75rem; margin-top: 1.6rem }
.number-field input { width: 100%; height: 2.75rem }
.passes { max-height: 30dvh; overflow-y: auto }
h2 { outline: 0 }
form :global(small) { white-space: normal }
