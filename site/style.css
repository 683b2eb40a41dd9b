@import "stet/look";

/* The build works out the page's colors from this one, which is a tomato leaf's. */
@palette { color: #2f7d3b; gray: warm }

:root { --release: light-dark(#2b5fa8, #9dc2f7) }

.sign-in { width: 100%; max-width: 24rem; margin-inline: auto }
.error-page { max-width: 36rem; margin-inline: auto; padding: 10vh 1rem 2rem }
.error-page > h1, .error-page > p { text-align: center }

.sign-in .emblem {
  width: 3rem;
  height: 3rem;
  padding: 0.5rem;
  border-radius: 0.75rem;
  background: var(--primary);
  color: var(--primary-foreground);
}

.signed-out { visibility: hidden }
.sign-in-again { width: 26rem; border: 0; background: none; box-shadow: none }
.sign-in-again[open] { display: grid; gap: 1rem }
.sign-in-again > .row { order: -1 }
.sign-in-again::backdrop { background: var(--background) }

.me { display: flex; align-items: center; gap: 0.5rem; color: inherit; text-decoration: none }
.hint { display: block; margin-top: 0.25rem; color: var(--muted-foreground) }
.pair { display: grid; grid-template-columns: repeat(2, minmax(0, 1fr)); gap: 1rem }
.list > li:has(> .avatar) { column-gap: 0.75rem }
.list > li > div { min-width: 0; overflow-wrap: anywhere }
dialog, .toast, .field-error, .form-error, #notices { overflow-wrap: anywhere }
.actions { display: flex; justify-content: end; gap: 0.25rem }
.columns.spaced { --gap: 3rem }

/* Each status has a tone, which `toned` puts on a badge or a tile. */
.needs_release { --tone: var(--destructive); --tone-soft: var(--destructive-soft) }
.waiting { --tone: var(--release); --tone-soft: light-dark(#e7f0fc, #1d2d45) }
.watch { --tone: var(--warning); --tone-soft: var(--warning-soft) }
.turning, .under_control { --tone: var(--success); --tone-soft: var(--success-soft) }
.needs_count { --tone: var(--foreground); --tone-soft: var(--secondary) }
.uncounted, .retired { --tone: var(--muted-foreground); --tone-soft: var(--secondary) }
.toned { background: var(--tone-soft); color: var(--tone) }
