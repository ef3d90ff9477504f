h3, p { margin: 0 }

.role { display: grid; grid-template-columns: minmax(0, 1fr); gap: 0.375rem }
.role > header { display: flex; align-items: center }
.role strong { flex: 1; margin-inline: 0.625rem; overflow-wrap: anywhere }
