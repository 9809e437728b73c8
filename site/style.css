@import "stet/look";

/* The build works out the page's colors from this one, which is the blue of deep ice. */
@palette { color: #17629b; gray: cool }

:root { --radius: 0.625rem; --font-size: 0.9375rem; --lasting: #1fa88a; --running-out: #e59a1f }

.shell > header, .shell > header nav { background: #0a1730 }
.shell > header .brand { white-space: normal; line-height: 1.2 }
.shell > header nav a:is(:hover, [aria-current]) { background: #ffffff14 }
.account { max-width: 100% }
.account .wide-only { overflow: hidden; text-overflow: ellipsis; white-space: nowrap }

/* A name, an address or a note may be one long word. A table scrolls instead, which keeps its numbers whole. */
main, dialog, .toast { overflow-wrap: anywhere }
main table { overflow-wrap: normal }

/* On a phone, the look keeps a header over the top of the window and the navigation over the bottom. These record their
   heights, and don't set them. If a bar changes, change it here, and the lengths below and in order_form.css will follow. */
:root { --phone-header: 3.25rem; --phone-nav: 3.5rem }

/* A refusal scrolls to its message, or to the field that it's under. Besides the bars, this leaves room for the field's
   label above, and for a notice below. */
.shell form:not(dialog *) :is(.form-error, input) {
  scroll-margin-top: calc(var(--phone-header) + 1.75rem);
  scroll-margin-bottom: calc(var(--phone-nav) + 4.5rem);
}

.night {
  position: relative;
  isolation: isolate;
  overflow: hidden;
  color: #f2f7ff;
  background: linear-gradient(#060d20, #0d2447 65%, #1b4570);
}

.porch { display: grid; place-items: start center; min-height: 100dvh; padding: 10vh 1rem 2rem }
.porch main { width: min(100%, 26rem); --gap: 1.5rem }
.porch hgroup { text-align: center; text-wrap: balance }
.porch .card { border-color: #ffffff22; background: #0a1730e6 }

.kind-chocolate { --kind: #a2603a }
.kind-coffee { --kind: #8a6f55 }
.kind-tea { --kind: #3f9b5c }
.kind-sweets { --kind: #d9559b }
.kind-biscuits { --kind: #cf9226 }
.kind-savory { --kind: #e0702c }
.kind-fruit { --kind: #d9485a }
.kind-drinks { --kind: #2a9db5 }
.kind-other { --kind: #8468d9 }

.treat-icon {
  display: inline-grid;
  flex: none;
  place-items: center;
  width: 2em;
  height: 2em;
  border-radius: 0.55em;
  color: color-mix(in oklab, var(--kind), var(--foreground) 25%);
  background: color-mix(in oklab, var(--kind) 20%, transparent);
}
.treat-icon svg { width: 1.15em; height: 1.15em }
.treat-link { display: inline-flex; align-items: center; gap: 0.6em; color: inherit; font-weight: 600; text-decoration: none; vertical-align: middle }
.treat-link:hover { text-decoration: underline }

.amounts { display: grid; grid-template-columns: repeat(auto-fill, minmax(17rem, 1fr)); gap: 0.5rem 1.5rem; padding: 0; list-style: none }
.amounts li { display: flex; align-items: center; gap: 0.5rem; margin: 0 }
.parcels { display: grid; grid-template-columns: repeat(auto-fill, minmax(18rem, 1fr)); gap: 1rem }
.receipts small, .counts small { white-space: normal }
/* At the counter, toasts in the corner would pile up over the next button. So only the newest shows, at the top. */
.toasts.at-counter { --toasts-inset: 0.25rem 0 auto; margin-inline: auto }
.at-counter .toast ~ .toast { display: none }
header > input[type=search] { flex: 0 1 18rem }

.what-if { padding-block: 0.75rem; --gap: 0.75rem }
.what-if input { flex: 1 1 8rem; max-width: 22rem }
.what-if output { min-width: 11rem }

.signed-out { visibility: hidden }
.sign-in-again { width: 26rem; border: 0; background: none; box-shadow: none }
.sign-in-again[open] { display: grid; gap: 1rem }
.sign-in-again > .row { order: -1 }
.sign-in-again::backdrop { background: var(--background) }
