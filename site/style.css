@import "stet/look";

/* Ink blue on warm paper keeps amber and red free for what needs attention. */
@palette { color: #24507f; gray: warm }

:root {
  --font-heading: "Iowan Old Style", Charter, "Bitstream Charter", Georgia, serif;
  --font-size: 15px;
}

h1 { font-size: 2rem }

/* The frame */
.brand { font-family: var(--font-heading); white-space: normal; line-height: 1.15 }
.whoami { flex-wrap: nowrap }
.whoami a { display: flex; align-items: center; gap: .5rem; min-width: 0; color: inherit; text-decoration: none }
.narrow > .brand { display: flex; align-items: center; gap: .5rem; font-weight: 600; text-decoration: none }
.to-do { font-weight: 700 }

/* Signing in */
.welcome { display: flex; flex-wrap: wrap; place-content: center; align-items: center; gap: 2.5rem 5rem; min-height: 100dvh; padding: 1.5rem }
.welcome > :first-child { --gap: 1.5rem; flex: 0 1 28rem }
.welcome h1 { font-size: clamp(2.25rem, 6vw, 3.75rem); line-height: 1.05 }
.sign-in { width: 100%; max-width: 24rem }
.signed-out { visibility: hidden }
.sign-in-again { width: 26rem; border: 0; background: none; box-shadow: none }
.sign-in-again[open] { display: grid; gap: 1rem }
.sign-in-again > .row { order: -1 }
.sign-in-again::backdrop { background: var(--background) }

/* Forms */
.short-form { max-width: 26rem }
.long-form { max-width: 44rem }
input[role=combobox] { width: 100% }
.date-field input { max-width: 12rem }
.words-field { display: grid; gap: .25rem }
.words-field textarea { min-height: 7rem; font: 1.125rem/1.45 var(--font-heading) }
.words-field > small { justify-self: end }

/* Lists of problems */
section.group { display: grid; grid-template-columns: minmax(0, 1fr); gap: .75rem; border: 0; padding-top: .5rem }
.group > *, .problem > *, .story > *, .entry > * { margin: 0 }
.group > h2 { font-size: 1.1rem }
.count { margin-inline-start: .25rem; font: 500 .9rem var(--font-sans); color: var(--muted-foreground) }
.nothing { padding: 1.25rem; border: 1px dashed var(--input); border-radius: var(--radius); color: var(--muted-foreground) }
.wording { font: 1.15rem/1.45 var(--font-heading); overflow-wrap: anywhere }
p.wording, .remark { white-space: pre-line; overflow-wrap: anywhere }
a.wording, .excerpt { display: -webkit-box; -webkit-box-orient: vertical; -webkit-line-clamp: 3; overflow: hidden }
a.wording { color: inherit; text-decoration: none }
a.wording::after { content: ""; position: absolute; inset: 0; z-index: 1 }
.problem { position: relative; display: grid; gap: .75rem 2rem; break-inside: avoid }
article.problem:hover { border-color: var(--ring) }
.problem.overdue-or-missed { border-color: color-mix(in srgb, var(--destructive) 45%, transparent) }
.standing { --gap: .5rem }
.deadline, .promise { display: inline-flex; align-items: center; gap: .35rem; font-size: .85rem; color: var(--muted-foreground) }
.deadline.hurting { color: var(--destructive); font-weight: 500 }
.standing > .promise { flex-basis: 100% }
.undecided { font-size: .85rem; font-weight: 500 }
.raised-before { justify-self: start }
.invitee, .author-left { display: block; font-size: .85rem; font-weight: 500; white-space: normal; overflow-wrap: anywhere }

@media (min-width: 70rem) {
  article.problem { grid-template-columns: minmax(0, 1fr) 21rem }
  article.problem .climb { grid-area: 1 / 2 / 3; align-self: center }
}

/* A climb. Each desk is a dot, with a line that leads to it from the desk below. */
.climb { display: flex; margin: 0; padding: .25rem 0 0; list-style: none; font-size: .75rem; line-height: 1.25 }
.climb li { position: relative; flex: 1; min-width: 0; margin: 0; padding: 1.4rem .25rem 0; text-align: center; overflow-wrap: anywhere }
.climb li::after { content: ""; position: absolute; top: 0; inset-inline-start: calc(50% - 6px); z-index: 1; box-sizing: border-box; width: 12px; height: 12px; border: 2px solid var(--ring); border-radius: 50%; background: var(--ring); pointer-events: none }
.climb li + li::before { content: ""; position: absolute; top: 5px; inset-inline-end: 50%; width: 100%; border-top: 2px solid var(--ring) }
.climb [aria-current] { font-weight: 700 }
.climb [aria-current]::after { outline: 2px solid var(--ring); outline-offset: 2px }
.climb li.above { color: var(--muted-foreground) }
.climb li.above::before { border-top: 2px dotted var(--input) }
.climb li.above::after { border-color: var(--input); background: var(--card) }

/* A problem's story */
.story { display: grid; grid-template-columns: minmax(0, 1fr); gap: 1.5rem; max-width: 48rem }
.story .climb { padding-block: .75rem .25rem; font-size: .85rem }
.trail { margin: 0; padding: 0; list-style: none }
.trail > li { position: relative; display: grid; grid-template-columns: 2rem minmax(0, 1fr); gap: .75rem; margin: 0 }
.trail > li > :first-child { width: 2rem; height: 2rem }
.trail > li:not(:last-child) { padding-bottom: 1.5rem }
.trail > li:not(:last-child)::before { content: ""; position: absolute; inset-block: 2.25rem .25rem; inset-inline-start: calc(1rem - 1px); border-inline-start: 2px solid var(--border) }
.entry { display: grid; grid-template-columns: minmax(0, 1fr); gap: .4rem }
.byline { display: flex; flex-wrap: wrap; align-items: center; justify-content: space-between; gap: 0 1rem; max-width: none; min-height: 2rem }
.byline > .row { --gap: .5rem }
.wording-card { --gap: .5rem }
.next-steps:not(:has(button)) { display: none }
.next-steps { padding-top: 1rem; border-top: 1px solid var(--border) }
.step-dialog { width: 38rem; margin: auto }
.given { max-height: 14rem; overflow: auto; padding: .75rem 1rem; border-radius: var(--radius); background: var(--muted) }
.given .wording { font-size: 1rem }

/* The weekly roll-up */
.problem > .entry { align-content: start }
.outcome { padding-inline-start: 1rem; border-inline-start: 2px solid var(--border) }

@media print {
  a.wording { display: block }
}

/* The director's desks */
.desks td.pile-cell { width: 30% }
.pile { display: flex; align-items: center; gap: .75rem; min-width: 9rem }
.pile strong { min-width: 2ch }
.bar { flex: 1; width: 0; height: .75rem; overflow: hidden; border-radius: 3px; background: var(--secondary); print-color-adjust: exact }
.bar rect { fill: currentColor }
.is-overdue { color: var(--destructive-fill) }
.is-waiting { color: light-dark(#e5b04c, #e0b45e) }
.is-owned { color: var(--ring) }
.is-fix-reported { color: var(--success-mark) }
.legend { --gap: 1rem; font-size: .8rem; color: var(--muted-foreground) }
.legend i { display: inline-block; width: .65rem; height: .65rem; margin-inline-end: .35rem; border-radius: 2px; background: currentColor; print-color-adjust: exact }

/* People */
.people { display: grid; grid-template-columns: minmax(0, 1fr); gap: 1.5rem; align-items: start }
.people > * { margin: 0 }
.people [role=tree] { max-height: 70vh; font-size: 1rem }
.people [role=treeitem] { min-height: 2.6rem }
.person { display: inline-flex; align-items: center; gap: .5rem }
.person > :first-child { width: 1.75rem; height: 1.75rem; font-size: .7rem }
.person-panel > .row { padding-top: 1rem; border-top: 1px solid var(--border) }
.person-panel { overflow-wrap: anywhere }

@media (min-width: 64rem) {
  .people { grid-template-columns: minmax(0, 1fr) 24rem }
}
