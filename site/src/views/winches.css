.winch { grid-template-columns: 1fr auto auto; align-items: center; gap: .35rem }
small { display: block; color: var(--muted-foreground) }
.trouble { color: var(--brass); font-weight: 600 }
button { touch-action: none; user-select: none }
