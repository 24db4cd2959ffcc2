.rooms { display: grid; gap: 0.4rem; margin: 0; padding: 0; list-style: none }
.rooms li { display: grid; grid-template-columns: minmax(0, 1fr) 6rem; gap: 0.75rem; align-items: center }
.rooms button { display: grid; gap: 0; justify-content: start; justify-items: start; line-height: 1.25; text-align: start }
.rooms button:hover strong { text-decoration: underline }
.rooms input { text-align: end }
