p { margin: 0 }
ul { margin: 0.35rem 0 0 }
