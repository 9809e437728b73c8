@import "stet/look";

/* The build works out the page's colors from this one, which is the blue of deep ice. */
@palette { color: #17629b; gray: cool }

:root { --radius: 0.625rem; --font-size: 0.9375rem }

.shell > header, .shell > header nav { background: #0a1730 }
.shell > header .brand { white-space: normal; line-height: 1.2 }
.account { max-width: 100% }
.account .wide-only { overflow: hidden; text-overflow: ellipsis; white-space: nowrap }

.night {
  position: relative;
  isolation: isolate;
  overflow: hidden;
  color: #f2f7ff;
  background: linear-gradient(#060d20, #0d2447 65%, #1b4570);
}

.porch { display: grid; place-items: start center; min-height: 100dvh; padding: 10vh 1rem 2rem }
.porch main { width: min(100%, 26rem); --gap: 1.5rem }
.porch hgroup { text-align: center; text-wrap: balance }

.signed-out { visibility: hidden }
.sign-in-again { width: 26rem; border: 0; background: none; box-shadow: none }
.sign-in-again[open] { display: grid; gap: 1rem }
.sign-in-again > .row { order: -1 }
.sign-in-again::backdrop { background: var(--background) }
