@import "stet/look";

/* Blue is for what a lead has said. Amber and red are kept for where the pace would lead. */
@palette { color: #2b4c8c; gray: cool }

:root { --font-heading: Charter, "Bitstream Charter", "Iowan Old Style", Georgia, serif }

/* A tone sets --tone, which a figure or a chart inside it is drawn in. */
.tone-neutral { --tone: var(--muted-foreground); --tone-mark: var(--input) }
.tone-success { --tone: var(--success); --tone-mark: var(--success-mark) }
.tone-warning { --tone: var(--warning); --tone-mark: var(--warning-mark) }
.tone-danger { --tone: var(--destructive); --tone-mark: var(--destructive) }
.figure { color: var(--tone, inherit) }

.preview { padding: .75rem 1rem; border-radius: var(--radius); background: var(--muted) }
.short-form { max-width: 28rem }

.doorway {
  display: grid;
  grid-template-columns: repeat(auto-fit, minmax(min(100%, 20rem), 1fr));
  align-content: center;
  align-items: center;
  gap: 2rem 5rem;
  max-width: 62rem;
  min-height: 100dvh;
  margin-inline: auto;
  padding: 1.5rem;
}
.doorway h1 { font-size: 2.5rem; line-height: 1.1 }

.sign-in { width: 100%; max-width: 24rem; margin-inline: auto }
.signed-out { visibility: hidden }
.sign-in-again { width: 26rem; border: 0; background: none; box-shadow: none }
.sign-in-again[open] { display: grid; gap: 1rem }
.sign-in-again > .row { order: -1 }
.sign-in-again::backdrop { background: var(--background) }
fieldset[name=code] { display: contents }
