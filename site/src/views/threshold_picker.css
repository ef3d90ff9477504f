.threshold { display: flex; flex-wrap: wrap; align-items: center; gap: 0.5rem }
span { font-weight: 600 }
select { width: auto }
.line { width: 5.5rem; text-align: end }
[type="range"] { flex: 1 1 6rem; width: auto; min-width: 0 }
