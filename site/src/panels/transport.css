.transport { display: flex; flex-wrap: wrap; align-items: center; gap: 8px }
.play { min-width: 6.2rem; font-weight: 700 }
