@import "stet/look";

/* The green of a highway sign. The build works out the page's other colors from it. */
@palette { color: #0b6b45; gray: warm }

h1, h2, td, li, p { overflow-wrap: break-word }

/* The frame */
.me { --gap: 0.5rem; color: inherit; text-decoration: none; line-height: 1.2 }
.me small { display: block; color: var(--muted-foreground) }
.me small, .role { text-transform: capitalize }
.badge.waiting { color: var(--destructive-foreground); background: var(--destructive-fill); border-radius: 1rem }
.refusal { max-width: 36rem; margin: 12vh auto; padding: 1rem; text-align: center }

/* A tablet's header only has room for the links' words. */
@media (48rem <= width < 62rem) {
  .shell > header nav svg, .me .wide-only { display: none }
}

/* A table's cell may have a second, quieter line. */
td small { display: block; color: var(--muted-foreground) }

/* The look would cut off the end of a lane on a phone. */
.list small { white-space: normal }

/* Facts that are words need less size than figures do. */
.stats.facts dd { font-size: 1.35rem }

.both-routes { margin-block: 1rem; padding-inline-start: 0.75rem; border-inline-start: 3px solid var(--primary) }
.both-routes p { margin: 0 }

/* Forms */
.short-form { max-width: 28rem }
.pair { display: grid; grid-template-columns: repeat(auto-fit, minmax(7.5rem, 1fr)); gap: 1rem }
.choices { display: flex; flex-flow: row wrap; gap: 0.25rem 0.9rem }
dialog:has(.pair, .choices) { width: 36rem }

/* Signing in */
.doorway { display: grid; grid-template-columns: 1fr 1fr; min-height: 100dvh }
.doorway > main { align-self: center; width: min(27rem, 100%); margin-inline: auto; padding: 1.5rem }
.doorway > aside {
  display: grid;
  gap: 1rem;
  align-content: center;
  padding: clamp(1.5rem, 6vw, 5rem);
  font-size: 1.15rem;
  color: white;
  background:
    repeating-linear-gradient(90deg, #f5c542 0 3rem, transparent 3rem 5rem) 0 88% / 100% 0.35rem no-repeat,
    #0b5a3b;
}
.doorway > aside svg { width: 3.5rem; height: 3.5rem }
.doorway > aside p { margin: 0 }
.doorway .name { font-size: clamp(1.6rem, 4vw, 2.75rem); font-weight: 700; line-height: 1.1 }

.sign-in { width: 100%; max-width: 24rem; margin-inline: auto }
.signed-out { visibility: hidden }
.sign-in-again { width: 26rem; border: 0; background: none; box-shadow: none }
.sign-in-again[open] { display: grid; gap: 1rem }
.sign-in-again > .row { order: -1 }
.sign-in-again::backdrop { background: var(--background) }
fieldset[name=code] { display: contents }

@media (width < 48rem) {
  .doorway { grid-template-columns: 1fr; align-content: start }
  .doorway > aside { padding-bottom: 3rem }
}
