@import "stet/look";

/* Indigo dye on undyed cloth. The build works out the page's other colors from this one. */
@palette { color: #34439b; gray: warm }

:root { --font-heading: "Iowan Old Style", "Palatino Linotype", Palatino, Georgia, serif }

.shell > header { padding-inline: clamp(1rem, 3.2vw, 2.5rem) }
@media (width < 66rem) { .shell > header:has(nav) .brand > span { display: none } }
main > .alert { max-width: none }

/* Signing in */
.sign-in { width: 100%; max-width: 24rem; margin-inline: auto }
.signed-out { visibility: hidden }
.sign-in-again { width: 26rem; border: 0; background: none; box-shadow: none }
.sign-in-again[open] { display: grid; gap: 1rem }
.sign-in-again > .row { order: -1 }
.sign-in-again::backdrop { background: var(--background) }
fieldset[name=code] { display: contents }

/* The questionnaire */
.form-page { max-width: 48rem }
.assurance { display: flex; gap: .5rem; align-items: center }
.assurance svg { flex: none }
.questionnaire { max-width: none }
.pair, .choices { display: grid; grid-template-columns: repeat(auto-fit, minmax(14rem, 1fr)); gap: .75rem }
.choices { border: 0; padding: 0 }
.choices legend { padding: 0; margin-bottom: .5rem }
.choices .card { padding: .875rem 1rem; cursor: pointer }
.choices .card:has(:checked) { border-color: var(--ring); background: var(--selected) }
.choices small { display: block; color: var(--muted-foreground); font-weight: normal }
.material { display: grid; gap: .625rem }
.material > .link { justify-self: start; margin-inline-start: 3rem }
.material-name { display: grid; grid-template-columns: minmax(0, 22rem) auto; justify-content: space-between; gap: .5rem; align-items: end }
.source { display: grid; grid-template-columns: 2.5rem 1fr 1fr 2.25rem; gap: .5rem; align-items: start }
.source > span { text-align: end; padding-top: .4rem }
.source input, .pair [role=combobox] { width: 100% }
.source + .source { margin-top: .5rem }
.source-country { grid-column: 2 }
.questionnaire > .add { justify-self: start }
@media (width < 40rem) {
  .source { grid-template-columns: 2.5rem 1fr 2.25rem }
  .source > div:nth-of-type(2) { grid-area: 2 / 2 }
  .source-town { grid-column: 2 }
}

/* The visitor's screen */
.welcome { display: grid; grid-template-columns: repeat(auto-fit, minmax(min(20rem, 100%), 1fr)); gap: 2rem 4rem; align-items: center; align-content: center; min-height: 100dvh; max-width: 62rem; margin-inline: auto; padding: 1.5rem }
.welcome > .stack:first-child { font-size: 1.0625rem }
.welcome > .stack:first-child h1 { font-size: clamp(2rem, 5vw, 3rem); line-height: 1.1 }

/* The brand's name */
.brand-form { display: grid; grid-template-columns: minmax(0, 22rem) auto; gap: .5rem; justify-content: start }
.brand-form > button { align-self: end }

/* Tables */
.two-lines { display: grid; padding-block: .25rem }
.two-lines > :first-child { font-weight: 600; justify-self: start }
.two-lines > a:not(:hover) { text-decoration: none }
.two-lines small { color: var(--muted-foreground) }

/* The map */
.map-page { max-width: 96rem }
.alert.held { align-items: center }
.alert.held > span { flex: 1 }
.alert.held > button { flex: none }
.map { display: grid; grid-template-columns: minmax(0, 1fr) 17rem; gap: 1.5rem; align-items: start }
.map select { width: auto; max-width: 100% }
.closure-picker { display: grid; grid-template-columns: auto minmax(0, 1fr); gap: .75rem; align-items: center }
.map aside { --gap: .5rem }
.map aside h2 { font-size: 1.0625rem }
.map aside h2:not(:first-child) { margin-top: .75rem }
.map aside small.danger { color: var(--destructive) }
.worst, .first-steps { display: grid; gap: .125rem; margin: 0; padding: 0; list-style: none }
.first-steps { gap: 1rem }
.worst button { display: grid; grid-template-columns: minmax(0, 1fr) auto; gap: .3rem .5rem; width: 100%; padding: .5rem; border-radius: var(--radius); text-align: start }
.worst button:hover, .worst button[aria-pressed=true] { background: var(--secondary) }
.worst .bar { grid-column: 1 / -1 }
.bar { display: block; height: .3rem; border-radius: .15rem; background: linear-gradient(to right, var(--bar, var(--destructive)) var(--share), var(--accent) 0) }
@media (width < 60rem) { .map { grid-template-columns: minmax(0, 1fr) } }
/* A long chain is taller than the window, so its findings stay beside whatever is pressed. */
@media screen and (width >= 60rem) { .map aside { position: sticky; top: 4.25rem; max-height: calc(100dvh - 5rem); overflow-y: auto } }
.share { display: grid; grid-template-columns: auto 1fr; gap: .125rem .75rem; align-items: center; width: min(28rem, 100%); padding-block: .25rem; text-align: start }
.share small { grid-column: 1 / -1 }
.chase { --bar: var(--ring) }
.reminder { display: flex; gap: .75rem; align-items: center; justify-content: space-between }

/* One business */
.facts { --gap: .25rem .625rem; margin-top: .5rem }
.facts > span:not(.badge, :last-child)::after { content: "·"; margin-inline-start: .625rem }
dialog [role=combobox] { width: 100% }
.lookalikes .pair { flex-basis: 18rem }
.lookalikes > .group { display: grid; grid-template-columns: minmax(0, 1fr); gap: .5rem }
.members { display: grid; grid-template-columns: repeat(auto-fill, minmax(min(17rem, 100%), 1fr)); gap: .25rem 2rem; margin: 0; padding: 0; list-style: none }
.members > li { display: flex; gap: .75rem; align-items: center; justify-content: space-between }
