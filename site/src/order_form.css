.order { max-width: none }
.shelf { display: grid; grid-template-columns: repeat(auto-fill, minmax(min(13rem, 45%), 1fr)); gap: 0.75rem }

.treat { display: grid; grid-template: 1fr auto auto auto / minmax(0, 1fr); gap: 0.6rem; align-items: start; padding: 0.9rem }
.treat.chosen { border-color: var(--kind); background: color-mix(in oklab, var(--kind) 6%, var(--card)) }
.allowance { color: var(--muted-foreground); font-size: 0.9em }
.allowance .badge { display: flex; width: fit-content; margin-bottom: 0.3rem }
.allowance strong { color: var(--foreground) }

.gauge { height: 0.375rem; border-radius: 1rem; background: color-mix(in oklab, var(--kind) 18%, transparent) }
.gauge span { display: block; height: 100%; border-radius: inherit; background: var(--kind); transition: width 150ms }

/* The controls keep to the first row, so that a message about the field goes under them. */
.stepper { display: grid; grid-template-columns: auto minmax(0, 1fr) auto; gap: 0.4rem }
.stepper > :global(*) { grid-column: 1 / -1 }
.stepper > button, .stepper > input { grid-area: 1 / auto }
.stepper input { width: 100%; min-width: 0; font-weight: 600; text-align: center }

/* A field that stops the form is brought to the top, with its treat's name if there's room. */
.stepper {
  --under-header: calc(var(--phone-header) + 0.25rem);
  --under-name: calc(var(--under-header) + 7.5rem); /* That's the part of a card above its field. */
  --needed-below: calc(26.5rem + var(--phone-nav)); /* That's room for the field, a long message and the basket. */
  scroll-margin-top: clamp(var(--under-header), 100vh - var(--needed-below), var(--under-name));
}

.basket { position: sticky; bottom: 0.75rem; justify-content: end; padding: 0.6rem 1rem; box-shadow: 0 4px 20px #0a173022 }
.basket :global(.form-error) { flex-basis: 100%; margin: 0 }
.basket p { flex: 1 1 15rem; max-width: none }

/* A refusal in the basket is scrolled to a little way clear of either bar. */
.basket :global(.form-error > *) {
  scroll-margin-top: calc(var(--phone-header) + 1.25rem);
  scroll-margin-bottom: calc(var(--phone-nav) + 1rem);
}

/* On a phone, the navigation takes the bottom of the window. */
@media (width < 48rem) { .basket { bottom: calc(var(--phone-nav) + 1rem) } }
