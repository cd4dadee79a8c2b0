h3 { margin: 0; font-size: 1rem }
.row-link { height: auto; padding: 0; color: var(--foreground); text-decoration-color: var(--input) }
