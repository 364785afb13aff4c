@import "stet/look";

@palette { color: #f07c12; gray: warm }

:root {
  --font-heading: Georgia, "Liberation Serif", serif;
  --night: #102b28;
  --leaf: #2b5c55;
  --cream: #fff6e0;
  --faint: #a9c4b9;
  --peel: #ff9a1f;
  --gold: #ffd24d;
}

/* The shop looks the same by day and by night. */
:root { color-scheme: light }

body { margin: 0; background: var(--night) }

main {
  height: 100dvh;
  display: flex;
  flex-direction: column;
  color: var(--cream);
  background: var(--night);
  outline: none;
}

/* Each window gets one of three layouts, which set the variables below and nothing else.

   Layout     Window, in pixels                        Bars                       Panel
   Wide       over 760 wide                            one line each              beside the picture
   Sideways   640 to 760 wide, and at most 480 high    folded only in a morning   beside the picture
   Upright    any other                                folded                     under the picture

   A folded bar gives the till, or the advice, a line of its own. Whatever the layout, some type and
   spacing is smaller in a narrow or low window. Those sizes are in their own sections below. */

/* Wide */
main {
  --bar-wrap: nowrap;
  --bar-gap: 2rem;
  --till-order: 0;
  --advice-order: 0;
  --panel-direction: row;
  --panel-flex: 0 0 25rem;
  --stage-flex: 1;
  --picture-basis: 0px;
}

/* Sideways, where the picture needs all the height. A morning scrolls, so its bars can fold. */
@media (640px <= width <= 760px) and (height <= 480px) {
  main { --bar-gap: 1rem; --panel-flex: 0 0 21rem }
  main.at-dawn { --bar-wrap: wrap; --bar-gap: 0.5rem; --till-order: 1; --advice-order: -1 }
}

/* Upright */
@media (width < 640px), (width <= 760px) and (height > 480px) {
  main {
    --bar-wrap: wrap;
    --bar-gap: 0.5rem;
    --till-order: 1;
    --advice-order: -1;
    --panel-direction: column-reverse;
    --panel-flex: 1;
    --stage-flex: none;
    --picture-basis: 36dvh;
  }
}

/* The picture */

.stage { position: relative; display: flex; flex: 1; flex-direction: column; min-width: 0; min-height: 0; overflow: hidden; user-select: none }
.stage canvas { flex: 1 0 0px; width: 100%; height: 0; touch-action: none; -webkit-tap-highlight-color: transparent }

/* A plate's view sets its place, its size and the measures here, from src/scene/plates.stet. */
.plate {
  position: absolute;
  display: flex;
  align-items: center;
  translate: -50% -50%;
  border: var(--rim-width) solid #d6a566;
  border-radius: 2rem;
  background: var(--night);
  font-family: var(--font-heading);
  font-weight: 700;
  white-space: nowrap;
}
.plate span { display: flex; flex: 1; justify-content: center; min-width: 0 }
.plate button { width: var(--arrow-width); height: 100%; min-height: 0; padding: 0; border: 0; border-radius: 2rem; font-size: inherit; background: none; box-shadow: none; color: var(--gold) }
.plate button:hover { background: var(--leaf) }
.plate svg { width: 1.4em; height: 1.4em }

/* A finger gets an arrow from the plate's rim too, and from the nearer end of its words. */
@media (any-pointer: coarse) {
  .plate button { position: relative }
  .plate button::before { content: ""; position: absolute; inset: calc(-1 * var(--rim-width)) }
  .plate button:first-child::before { right: calc(-1 * var(--fingertip-radius)) }
  .plate button:last-child::before { left: calc(-1 * var(--fingertip-radius)) }
}

/* The bars above and below it */

.bar {
  display: flex;
  flex-wrap: var(--bar-wrap);
  align-items: center;
  justify-content: space-between;
  gap: 0.2rem var(--bar-gap);
  margin: 0;
  padding: 0.5rem 1.25rem;
  font-variant-numeric: tabular-nums;
  @media (width <= 760px) { padding: 0.4rem 0.7rem }
  @media (height <= 480px) { padding-block: 0.15rem }
}

.clock { display: flex; align-items: baseline; gap: 0.75rem }
.clock h1 { margin: 0; font-size: 1.5rem; color: inherit }
.clock span { font-size: 1.35rem; font-weight: 700; color: var(--faint) }
.clock.late span { color: #ff8f75 }

.till { display: flex; flex: 0 1 30rem; order: var(--till-order); align-items: center; gap: 1rem }
.till strong { min-width: 3.3em; text-align: right; font-size: 1.5rem; color: var(--gold) }
.goals { position: relative; flex: 1; height: 0.5rem; margin: 0 0.75rem 0.75rem 0; border-radius: 1rem; background: var(--leaf) }
.progress { height: 100%; border-radius: inherit; background: var(--peel); transition: width 0.3s }
.goal { position: absolute; top: -0.45rem; display: grid; justify-items: center; translate: -50%; line-height: 1.1 }
.goal svg { width: 1.35rem; height: 1.35rem; color: var(--faint); fill: var(--night) }
.goal.met svg { color: var(--gold); fill: var(--gold) }
.goal small { font-size: 0.75rem; color: var(--faint) }

.tools { display: flex; gap: 0.25rem }
.tool { width: 2.4rem; height: 2.2rem; min-height: 0; padding: 0; border: 0; box-shadow: none; color: var(--cream); background: var(--leaf) }
.tool:hover { background: #3c7a70 }

.figures { display: flex; gap: 1.1rem; margin: 0; text-align: center; white-space: nowrap }
.figures dt { font-size: 0.72rem; font-weight: 400; color: var(--faint) }
.figures dd { margin: 0; font-size: 1.1rem; font-weight: 700; line-height: 1.2 }

.advice {
  flex: 1;
  order: var(--advice-order);
  margin: 0;
  text-align: center;
  font: italic 1.1rem/1.2 var(--font-heading);
  @media (width <= 760px) { display: grid; flex-basis: 100%; place-items: center; height: 2.4em; font-size: 1rem }
  @media (height <= 480px) { font-size: 0.95rem }
}

@media (width <= 760px) {
  .till { flex-basis: 100% }
  .till strong { text-align: left }
  .figures { gap: 0.6rem }
  .figures dt { font-size: 0.66rem }
}

/* A week's till, and its mornings. A small screen scrolls, so that the fruit stays large. */

.week-till { gap: 0.5rem; white-space: nowrap }
.week-till .primary { margin-left: auto }
.week-till small { color: var(--faint) }
.week-till button { height: 2.2rem; min-height: 0; padding: 0 0.7rem }
.week-till .tool { width: auto }
.week-till .stopped { background: #a3341c }

main.at-dawn { height: auto; min-height: 100dvh }
.at-dawn header { position: sticky; top: 0; z-index: 1; background: var(--night) }
.at-dawn .stage { min-height: min(20rem, 55dvh) }

.morning { display: flex; flex-wrap: wrap; justify-content: center; gap: 0.4rem 1.5rem; margin: 0; padding: 0.6rem 1.25rem; color: #2b1d16; background: var(--cream) }
.morning .plans { display: grid; flex: 1 1 17rem; align-content: space-between; gap: 0.3rem; max-width: 30rem }
.morning .forecast { margin: 0; line-height: 1.25 }
.morning .choices { flex-wrap: nowrap }
.morning .choices button { display: grid; justify-content: center; align-content: center; gap: 0; height: auto; padding: 0 0.4rem; font-size: 0.92rem; line-height: 1.15 }
.morning .choices small { font-weight: 400 }

.displays { display: flex; flex: 1 1 18rem; gap: 0.4rem; max-width: 36rem; margin: 0; padding: 0; list-style: none }
.displays li { display: grid; flex: 1; grid-template-columns: 1fr auto; gap: 0.1rem 0; margin: 0; padding: 0.2rem 0.25rem; border: 2px solid #e6d6b0; border-radius: 0.5rem; font-size: 0.75rem; line-height: 1.2; white-space: nowrap }
.displays h2 { margin: 0; font: 700 0.85rem/1.1 var(--font-heading) }
.displays h2 small { display: block; font: 0.72rem var(--font-sans); color: inherit }
.displays dl { display: block; grid-column: 1 / -1; margin: 0 }
.displays dl div { display: flex; justify-content: space-between; gap: 0.2rem }
.displays dt, .displays dd { margin: 0; font: inherit; color: inherit }
.displays dd { font-weight: 700 }
.displays button { height: 2rem; min-height: 0; padding: 0 0.4rem }

@media (width <= 760px) {
  .morning { padding: 0.5rem 0.7rem }
}
@media (width <= 440px) {
  .at-dawn #deliveries { line-height: 1 }
  .at-dawn .noun { display: block; font-size: 0.68rem }
}
@media (width <= 380px) {
  .week-till { gap: 0.3rem }
  .week-till strong { font-size: 1.1rem }
  .week-till button { gap: 0.25rem; padding: 0 0.4rem }
  .displays { gap: 0.2rem }
  .displays li { font-size: 0.68rem }
}

/* The paper panel that goes with the picture, before opening and after closing */

main.with-panel { flex-direction: var(--panel-direction) }
.with-panel .stage { flex: var(--stage-flex) }
.with-panel canvas { flex-basis: var(--picture-basis) }

.panel {
  display: flex;
  flex: var(--panel-flex);
  flex-direction: column;
  justify-content: safe center;
  gap: 0.8rem;
  margin: 0;
  padding: 1.25rem 2rem;
  overflow-y: auto;
  color: #2b1d16;
  background: var(--cream);
  @media (width <= 760px) { gap: 0.6rem; padding: 1rem 1.25rem }
}
.panel > * { flex: none; margin: 0 }
.panel h1 { outline: none }

.stars { display: flex; justify-content: center; gap: 0.1em }
.stars span { display: flex }
.stars svg { width: 1em; height: 1em; color: #b9a98a }
.stars .met svg { color: #c96a00; fill: var(--gold) }

.choices { display: flex; flex-wrap: wrap; gap: 0.5rem }
.choices button { flex: 1; min-height: 2.75rem; font-size: 1rem; white-space: nowrap }

.welcome h1 { font-size: 2.9rem; line-height: 0.98; color: #1b4742 }
.welcome h1 em { color: #d95a08 }
.forecast { text-align: center; font-size: 0.92rem }

.day-chooser { display: grid; grid-template-columns: repeat(3, 1fr); gap: 0.4rem }
.day-chooser button {
  display: grid;
  justify-content: center;
  gap: 0.1rem;
  height: auto;
  padding: 0.4rem 0;
  border: 2px solid #e6d6b0;
  box-shadow: none;
  color: inherit;
  background: none;
  line-height: 1.2;
}
.day-chooser button:hover { border-color: #1b4742 }
.day-chooser button[aria-pressed="true"] { border-color: #1b4742; color: var(--cream); background: #1b4742 }
.day-chooser b { font: 700 1rem var(--font-heading) }
.day-chooser small { color: inherit; opacity: 0.8 }

.whole-week { display: grid; gap: 0.4rem; padding-block: 0.7rem; border-block: 2px dashed #cdbb97 }
.whole-week p { display: flex; justify-content: center; align-items: center; gap: 0.5rem; margin: 0; text-align: center; font-size: 0.92rem }

/* A small screen opens scrolled down to the focused button, so the notice stays in view by itself. */
.welcome [role="alert"] { position: sticky; inset-block: -0.75rem; z-index: 1; padding: 0.3rem 0.6rem; border: 2px solid; border-radius: 0.5rem; font-weight: 700; line-height: 1.25; color: #a3341c; background: var(--cream) }
.welcome:has([role="alert"]) { scroll-padding-top: 4rem }

.guide { display: grid; gap: 0.45rem; margin: 0; padding: 0; font-size: 0.9rem; line-height: 1.3; list-style: none }
.guide li { display: flex; align-items: center; gap: 0.7rem; margin: 0 }
.guide svg { flex: none; width: 1.4rem; height: 1.4rem; color: #d95a08 }

.receipt { text-align: center }
.receipt .primary { flex-basis: 100% }
.receipt h1 { font-size: 1.6rem }
.receipt > .stars { font-size: 2.6rem }
.verdict { font: italic 1.05rem var(--font-heading) }

.lines { display: block; font: 0.92rem/1.5 ui-monospace, "Liberation Mono", monospace }
.lines div { display: flex; justify-content: space-between }
.lines dt, .lines dd { margin: 0; font: inherit; color: inherit }
.lines div:last-child { margin-top: 0.2rem; padding-top: 0.2rem; border-top: 2px dashed #cdbb97; font-weight: 700 }
#sales div:last-child, #result div { font-size: 1.25rem }
#account div:last-child { font-size: 1.05rem }
#result div { border: 0 }

.receipt h2 { font: 700 1rem var(--font-heading) }
.receipt .figures { justify-content: space-around; gap: 0 }
.receipt .figures :is(dt, dd) { color: inherit }
.summary table { min-width: 0; font-size: 0.8rem }
.summary :is(th, td) { height: auto; padding: 0.2rem 0.25rem }

/* The caption hangs above the picture, since fruit may roll anywhere on the floor. */
.caption { display: grid; margin: 0; padding: 0.5rem 1.5rem; text-align: center }
.caption strong { font: 700 1.35rem var(--font-heading); color: var(--gold) }

@media (width <= 760px) {
  .welcome h1 { font-size: 1.9rem }
  .receipt > .stars { font-size: 1.9rem }
  .lines { line-height: 1.3 }
}
@media (width <= 760px), (height <= 480px) {
  .caption { padding: 0.2rem 0.5rem; font-size: 0.8rem }
  .caption strong { font-size: 1rem }
}

/* The pause dialog */

.paused { width: min(36rem, 94vw); color: #2b1d16; background: var(--cream) }
.paused h2 { font: 700 1.6rem var(--font-heading) }
.paused .shortcuts { display: grid; grid-template-columns: 1fr 1fr; gap: 0 1.5rem; margin-block: 1rem; font-size: 0.85rem }
.paused .choices { margin-top: 1rem }
@media (hover: none) and (pointer: coarse), (width <= 520px) { .paused .shortcuts { display: none } }
