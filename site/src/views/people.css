.person > header { display: flex; align-items: center; gap: 0.625rem }
h3 { flex: 1; margin: 0 }
.pair { display: grid; grid-template-columns: repeat(auto-fit, minmax(10rem, 1fr)); align-items: start; gap: 0.75rem }
fieldset { gap: 0.25rem }
fieldset .row { --gap: 1.25rem }
legend { margin: 0 }
summary { overflow-wrap: anywhere }
details > :global(.sum + .sum) { margin-top: 0.5rem }
form { display: grid; gap: 0.75rem; max-width: none }
