@import "stet/look";
@palette { color: #8fd65a; gray: warm }

:root {
  --radius: 10px;
  --font-heading: "Iowan Old Style", "Palatino Linotype", Palatino, Georgia, serif;
  --paper: #f6ead3;
  --faded: #cbb79d;
  --green: #9bea68;
  --yellow: #ffd21c;
}

html, body { height: 100%; overflow: hidden; background: #38242a; }
.basin > * { touch-action: none; }
canvas { position: fixed; inset: 0; width: 100%; height: 100%; cursor: crosshair; }

/* The bars float over the field, and let the pointer through between their panels. The camera fits
   the basin to the clearing between them. */
.overlay { position: fixed; inset: 0; display: flex; flex-direction: column; pointer-events: none; }
.clearing { position: relative; flex: 1; margin-block: 5px; }

/* The basin would move if a bar changed its height, so the window alone decides a bar's rows and how
   high they are, and never its words. Where a row is tight, its buttons give way. */
.bar {
  display: flex;
  justify-content: space-between;
  gap: 6px;
  padding: 12px 16px;
  color: var(--paper);
  user-select: none;
}

.panel {
  margin: 0;
  padding: 6px;
  border-radius: 14px;
  color: var(--paper);
  background: #21161aeb;
  box-shadow: 0 0 0 1px #f6ead31a, 0 4px 16px #0005;
  pointer-events: auto;
}

.tools { display: flex; align-items: center; gap: 2px; min-width: 0; }
.tools button { flex: 0 1 auto; min-width: 0; height: 44px; color: inherit; line-height: 1.15; text-align: start; }
.tools button[aria-pressed="true"] { color: #1d2412; background: var(--green); }
.tools svg { width: 20px; height: 20px; }
.tools small { display: block; color: inherit; font-size: 11px; font-weight: 400; opacity: 0.8; }

.figures { display: flex; flex: none; align-items: center; gap: 0; text-align: center; }
.figures div { position: relative; min-width: 78px; padding-inline: 10px; }
.census div { min-width: 66px; }
.figures dt { color: var(--faded); font-size: 11px; }
.figures dd { margin: 0; font-size: 18px; font-weight: 600; line-height: 1.2; font-variant-numeric: tabular-nums; }
.figures .basket { color: var(--green); border-inline-end: 1px solid #f6ead326; }
.figures div::before { position: absolute; inset: auto auto 0 -5px; color: var(--faded); }
.figures .equals::before { content: "="; }
.figures .plus::before { content: "+"; }

.no-gpu { position: fixed; inset: 45% 0 auto; text-align: center; }

.marker {
  position: fixed;
  min-width: 20px;
  translate: -50% -50%;
  border: 1px solid;
  border-radius: 10px;
  color: var(--paper);
  background: #21161acc;
  font: 600 11px/18px var(--font-sans);
  text-align: center;
  cursor: help;
}
.marker.raging { color: var(--yellow); }

.green { color: var(--green); }
.yellow { color: var(--yellow); }

.calendar { display: block; flex: none; padding-inline: 14px; }
.calendar h1 { margin: 0; font-size: 20px; font-weight: 500; line-height: 1.25; }
.calendar p { margin: 0; color: var(--faded); font-size: 12px; font-variant-numeric: tabular-nums; }
.calendar span { white-space: nowrap; }

.wind { display: flex; align-items: center; gap: 8px; padding-inline: 10px; font-size: 13px; }

.zoom { position: absolute; right: 8px; bottom: -13px; width: 160px; pointer-events: auto; }

.study { position: absolute; bottom: -7px; left: 16px; width: 290px; padding: 10px 14px; color: var(--green); }
.study.yellow { color: var(--yellow); }
.study header { display: flex; justify-content: space-between; }
.study h2 { margin: 0; color: inherit; font-size: 18px; }
.study p { margin: 0; color: var(--faded); font-size: 12px; }
.study > svg { display: block; width: 100%; margin-block: 6px; }

/* The least width has room for the longest advice on two lines. */
.advice {
  flex: 1 1 0;
  align-self: center;
  align-content: center;
  min-width: 276px;
  max-width: max-content;
  max-height: 56px;
  margin-inline: auto;
  padding-inline: 14px;
  font-size: 15px;
  line-height: 1.25;
  text-align: center;
  text-wrap: balance;
}

.notes { width: min(45rem, 94vw); max-width: none; }
.notes h2 { font-family: var(--font-heading); font-size: 26px; font-weight: 500; }
.notes h2:focus { outline: none; }
.notes .stats { display: flex; flex-wrap: wrap; gap: 8px 20px; }
.notes .stats div { flex: auto; }
.notes .stats dd { font-size: clamp(16px, 4vw, 26px); }

/* The card's buttons stay in view while the rest of it scrolls. */
.result { padding-block-end: 0; }
.result footer { position: sticky; bottom: 0; z-index: 3; margin: 0; padding-block: 12px; background: inherit; }

/* Toasts hang in the top right corner, about where the top bar ends. Each window has one of these. */
.toasts { --toasts-inset: var(--top-and-right) auto auto; }
@media (width >= 1100px) and (height >= 500px) { .toasts { --top-and-right: 76px 16px; } }
@media (390px <= width < 1100px) and (height >= 500px) { .toasts { --top-and-right: 104px 8px; } }
@media (width >= 390px) and (height < 500px) { .toasts { --top-and-right: 60px 8px; } }
@media (width < 390px) { .toasts { --top-and-right: 128px 8px; } }

/* The layout above is for a wide window. No window has both of the two below. If you change where a
   layout or a row begins, change the sizes in src/helpers/layout.tests too. */

/* In a window of middling width, the advice gets a row of its own and the tools lose their captions. */
@media (840px <= width < 1100px) and (height >= 500px) {
  header.bar { display: grid; grid-template: auto 22px / max-content auto max-content; }
  .advice { grid-column: 1 / -1; order: 1; max-width: none; margin: 0; padding: 3px 6px; font-size: 13px; line-height: 16px; }
  .tools small { display: none; }
  .figures div { min-width: 66px; }
}

/* On a phone, the bars are as thin as they can be. src/panels/journal.stet has these two limits too,
   to choose the seasons' columns, so change both files together. */
@media (width < 840px) or (height < 500px) {
  /* The rows break by each panel's width, which has room for the longest that its text gets. */
  .bar {
    --calendar-width: 226px; /* "Season 3 of 4 · The crowded year · rain in 2:00" */
    --title-width: 160px; /* "When Grasshoppers Touch", over that line broken in two */
    --controls-width: 136px; /* the six buttons, at their narrowest */
    --census-width: 184px; /* "Solitary", "Marching", "Famished" and "Starved" */
    --tools-width: 312px; /* "Grass", "Clover", "Aloe", "Lens" and "Wind sows" */
    --food-width: 244px; /* a full basket, and what's planted and eaten in six figures */
    flex-wrap: wrap;
    gap: 3px;
  }
  header.bar { padding: 4px 4px 0; }
  footer.bar { padding: 0 4px 4px; }
  .bar .panel { flex-grow: 1; justify-content: space-around; min-width: 0; padding: 2px 3px; border-radius: 10px; }
  .bar .calendar { flex-basis: var(--calendar-width); align-content: center; padding-inline: 6px; }
  .bar .controls { flex: 2 1 var(--controls-width); padding-inline: 1px; }
  .bar .census { flex-basis: var(--census-width); }
  footer.bar .tools { flex-basis: var(--tools-width); }
  .bar .food { flex-basis: var(--food-width); }

  /* The advice's type shrinks until its longest line fits across the window. */
  .bar .advice { flex-grow: 4; align-self: stretch; max-width: none; min-height: 18px; margin: 0; font-size: min(12px, 2.9vw); line-height: 14px; }

  /* These two have words that change, which mustn't change their sizes. */
  .calendar, .advice { contain: size; }

  /* Only a window that's low and wide has room for the advice in the top row, and for the captions. */
  @media (width < 1100px) {
    .bar .advice { flex-basis: 100%; order: 1; }
    .tools small { display: none; }
  }

  /* Held upright, a small phone has room for the season or the advice only on two lines. */
  @media (width < 390px) {
    .bar .calendar { flex-basis: var(--title-width); min-height: 44px; }
    .bar .advice { min-height: 32px; font-size: 12px; }
  }

  .calendar h1 { font-size: 14px; line-height: 16px; }
  .calendar p { font-size: 10px; line-height: 12px; }
  .tools { gap: 0; }
  .tools button { flex: none; height: 34px; min-height: 0; gap: 3px; padding-inline: 5px; font-size: 13px; }
  .tools svg { width: 16px; height: 16px; }
  .controls button { flex: 0 1 26px; width: 22px; padding-inline: 0; }
  .wind { gap: 4px; padding-inline: 2px; font-size: 11px; line-height: 1.15; }
  .figures div { flex: auto; min-width: 0; padding-inline: 2px; }
  .figures div::before { left: -4px; font-size: 12px; }
  .figures dt { font-size: 10px; }
  .figures dd { font-size: 14px; }
  .study { bottom: 0; left: 4px; width: 230px; }
  .zoom { right: -4px; bottom: -8px; }
  .zoom > * { flex-direction: column; }

  /* Each season is one thin row, and the card's figures leave room for the seasons. */
  .notes { padding-inline: 14px; }
  .seasons table { width: 100%; min-width: 0; table-layout: auto; font-size: 12px; }
  .seasons :is(th, td) { height: auto; padding: 4px 2px; font-size: inherit; line-height: 16px; white-space: normal; }
  .seasons tr > :first-child { text-align: start; }
  .seasons tr > :nth-child(2) { width: 38%; }
  .seasons thead th { font-size: 11px; line-height: 13px; vertical-align: bottom; }
  .result { padding-block-start: 12px; }
  .result > * { margin-block: 0 6px; }
  .result .stats div { padding-block-start: 6px; }
  .result footer { padding-block: 8px; }
}
