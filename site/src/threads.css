.thread { display: grid; gap: .75rem }
.reply {
  margin-inline-start: .8rem;
  padding-inline-start: .8rem;
  border-inline-start: 2px solid var(--border);
}

.post { display: grid; grid-template-columns: auto minmax(0, 1fr); gap: 0 .6rem }
.post :global(.avatar) { grid-row: span 2; width: 1.75rem; height: 1.75rem; font-size: .6875rem }
.post b { color: var(--foreground) }
.post p { white-space: pre-line; overflow-wrap: anywhere }

.post-form { display: grid; gap: .5rem }
.post-form textarea { width: 100%; min-height: 3.75rem }
.post-form button { justify-self: end }
