h3 { margin: 0 }
form { display: grid; gap: 0.75rem }
form > button { justify-self: stretch }
.chore { text-align: start; white-space: normal }
.chore:hover { text-decoration: underline }

@media screen and (min-width: 62rem) {
  .finishing { position: sticky; top: 1rem; max-height: calc(100dvh - 2rem); overflow-y: auto }
}
