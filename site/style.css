@import "stet/look";

/* The color belongs to no party, and the candidates get theirs further down. */
@palette { color: #5b3cc4; gray: warm }

:root {
  --radius: 10px;
  --font-heading: "Iowan Old Style", Charter, Georgia, "Liberation Serif", serif;
}

h1 { font-size: 2.1rem; letter-spacing: -0.01em }
h2 { font: 700 1.35rem/1.25 var(--font-heading) }
h3 { font: 600 1.2rem/1.3 var(--font-heading) }
h3 a, a.quiet { color: inherit; text-decoration: none }
h3 a:hover, a.quiet:hover { color: var(--primary-text); text-decoration: underline }
main { overflow-wrap: anywhere }
blockquote { margin: 0; padding-inline: 0.8rem 0; border-inline-start: 3px solid var(--border) }
dialog > h2 { margin-bottom: 0.6rem }
small { color: var(--muted-foreground) }

/* These space their contents with gaps, and fill their column. */
:where(.forum, .pitch, .elections) :where(h1, h2, h3, p, ul, ol, div, form, small, article, section, footer) {
  max-width: none; margin-block: 0;
}

.brand { font: 700 1.2rem var(--font-heading); white-space: nowrap }
.logo {
  display: inline-grid; place-items: center; width: 1.5em; height: 1.5em; border-radius: 0.45em 0.45em 0.45em 0.08em;
  background: var(--primary); color: var(--primary-foreground);
}
.logo svg { color: inherit; stroke-width: 3 }
.me { display: flex; align-items: center; gap: 0.5rem; color: inherit; text-decoration: none }
.narrow-form { max-width: 30rem; margin-top: 2rem }
.problem { display: grid; justify-items: center; gap: 1rem; padding: 4rem 1rem; text-align: center }
.problem > * { margin: 0 }

/* Signing in */
.sign-in { width: 100%; max-width: 24rem; margin-inline: auto }
.signed-out { visibility: hidden }
.sign-in-again { width: 26rem; border: 0; background: none; box-shadow: none }
.sign-in-again[open] { display: grid; gap: 1rem }
.sign-in-again > .row { order: -1 }
.sign-in-again::backdrop { background: var(--background) }
fieldset[name=code] { display: contents }

/* A sentence with a button beside it */
.callout { display: flex; flex-wrap: wrap; align-items: center; gap: 0.75rem 1.25rem; background: var(--selected) }
.callout > :first-child { flex: 1 1 16rem }

/* Who wrote something and when, in small type */
.byline { display: flex; flex-wrap: wrap; align-items: baseline; gap: 0.1rem 0.75rem; color: var(--muted-foreground); font-size: 0.8125rem }
.byline .link { font-size: inherit }
.byline dialog { font-size: var(--font-size) }
.byline:empty { display: none }

/* Each candidate has a color */
.color-1 { --ink: var(--ink-1); --tint: var(--tint-1) }
.color-2 { --ink: var(--ink-2); --tint: var(--tint-2) }
.color-3 { --ink: var(--ink-3); --tint: var(--tint-3) }
.color-4 { --ink: var(--ink-4); --tint: var(--tint-4) }
.color-5 { --ink: var(--ink-5); --tint: var(--tint-5) }
.color-6 { --ink: var(--ink-6); --tint: var(--tint-6) }
.face { background: var(--tint); color: var(--ink) }

.deleted { color: var(--muted-foreground); font-style: italic }

/* Text that has left the page, for the few who may still read it */
.kept { display: grid; gap: 0.4rem; padding: 0.75rem 1rem; border-radius: var(--radius); background: var(--secondary) }
