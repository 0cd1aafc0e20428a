.winch { grid-template-columns: 1fr auto auto; align-items: center; gap: .35rem }
small { display: block; color: var(--muted-foreground) }
button { touch-action: none; user-select: none }
