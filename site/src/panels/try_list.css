p { margin: 0 }
small { display: block; margin-top: 8px; color: var(--quiet) }
.badge { margin-left: 6px }
