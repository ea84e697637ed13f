@import "stet/look";

/* Copper, on the grays of aluminum. */
@palette { color: #b4531f; gray: neutral }

:root { --radius: 6px }

/* Whatever people type wraps within its place, even if it's one long word. */
body { overflow-wrap: anywhere }

.account-link { display: flex; align-items: center; gap: .5rem; color: inherit; text-decoration: none }
.account-link .wide-only { max-width: 28vw; padding-block: .25rem; line-height: 1.15; white-space: normal }
@media (width >= 48rem) { .shell > header { height: auto; min-height: var(--look-bars) } }
.prose { white-space: pre-line }
.field-row { display: grid; grid-template-columns: repeat(auto-fit, minmax(11rem, 1fr)); gap: 1rem; align-items: start }
.step-cards { display: grid; grid-template-columns: repeat(auto-fit, minmax(min(15rem, 100%), 1fr)); gap: 1rem }
.step-cards > article { display: flex; flex-direction: column; gap: .75rem }
.step-cards > article > :not(dialog) { margin-block: 0 }
.step-number {
  flex: none; display: inline-grid; place-items: center; width: 1.5rem; height: 1.5rem; border-radius: 50%;
  background: var(--foreground); color: var(--background); font-size: .75rem; font-weight: 600;
}

.sign-in { width: 100%; max-width: 24rem; margin-inline: auto }
.signed-out { visibility: hidden }
.sign-in-again { width: 26rem; border: 0; background: none; box-shadow: none }
.sign-in-again[open] { display: grid; gap: 1rem }
.sign-in-again > .row { order: -1 }
.sign-in-again::backdrop { background: var(--background) }
fieldset[name=code] { display: contents }
