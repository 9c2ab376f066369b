@import "stet/look";
@palette { color: #8fd65a; gray: warm }

:root {
  --radius: 10px;
  --font-heading: "Iowan Old Style", "Palatino Linotype", Palatino, Georgia, serif;
  --paper: #f6ead3;
  --faded: #cbb79d;
  --green: #9bea68;
  --yellow: #ffd21c;
}

html, body { height: 100%; overflow: hidden; background: #38242a; }
canvas { position: fixed; inset: 0; width: 100%; height: 100%; touch-action: none; cursor: crosshair; }

/* The bars float over the field, and let the pointer through between their panels. */
.bar {
  position: fixed;
  inset-inline: 0;
  display: flex;
  flex-wrap: wrap;
  justify-content: space-between;
  gap: 6px;
  padding: 12px 16px;
  color: var(--paper);
  pointer-events: none;
  user-select: none;
}
header.bar { top: 0; }
footer.bar { bottom: 0; }

.panel {
  margin: 0;
  padding: 6px;
  border-radius: 14px;
  color: var(--paper);
  background: #21161aeb;
  box-shadow: 0 0 0 1px #f6ead31a, 0 4px 16px #0005;
  pointer-events: auto;
}

.tools { display: flex; align-items: center; gap: 2px; }
.tools button { height: 44px; color: inherit; line-height: 1.15; text-align: start; }
.tools button[aria-pressed="true"] { color: #1d2412; background: var(--green); }
.tools svg { width: 20px; height: 20px; }
.tools small { display: block; color: inherit; font-size: 11px; font-weight: 400; opacity: 0.8; }

.figures { display: flex; align-items: center; gap: 0; text-align: center; }
.figures div { position: relative; min-width: 78px; padding-inline: 10px; }
.figures dt { color: var(--faded); font-size: 11px; }
.figures dd { margin: 0; font-size: 18px; font-weight: 600; line-height: 1.2; font-variant-numeric: tabular-nums; }
.figures .basket { color: var(--green); border-inline-end: 1px solid #f6ead326; }
.figures div::before { position: absolute; inset: auto auto 0 -5px; color: var(--faded); }
.figures .equals::before { content: "="; }
.figures .plus::before { content: "+"; }

.no-gpu { position: fixed; inset: 45% 0 auto; text-align: center; }

.marker {
  position: fixed;
  min-width: 20px;
  translate: -50% -50%;
  border: 1px solid;
  border-radius: 10px;
  color: var(--paper);
  background: #21161acc;
  font: 600 11px/18px var(--font-sans);
  text-align: center;
  cursor: help;
}
.marker.raging { color: var(--yellow); }

.green { color: var(--green); }
.yellow { color: var(--yellow); }

.calendar { display: block; padding-inline: 14px; }
.calendar h1 { margin: 0; font-size: 20px; font-weight: 500; line-height: 1.25; }
.calendar p { margin: 0; color: var(--faded); font-size: 12px; font-variant-numeric: tabular-nums; }

.wind { display: flex; align-items: center; gap: 8px; padding-inline: 10px; font-size: 13px; }

.zoom { position: fixed; right: 8px; bottom: 72px; width: 160px; }

.study { position: fixed; bottom: 78px; left: 16px; width: 290px; padding: 10px 14px; color: var(--green); }
.study.yellow { color: var(--yellow); }
.study header { display: flex; justify-content: space-between; }
.study h2 { margin: 0; color: inherit; font-size: 18px; }
.study p { margin: 0; color: var(--faded); font-size: 12px; }
.study > svg { display: block; width: 100%; margin-block: 6px; }

.advice {
  flex: 1 1 0;
  align-self: center;
  margin: 0;
  font-size: 15px;
  line-height: 1.25;
  text-align: center;
  text-shadow: 0 1px 3px #000, 0 0 12px #000;
  text-wrap: balance;
}

.notes { width: min(42rem, 94vw); max-width: none; }
.notes h2 { font-family: var(--font-heading); font-size: 26px; font-weight: 500; }
.toasts { --toasts-inset: 76px 16px auto auto; }
.notes h2:focus { outline: none; }

/* On a narrow screen, the advice gets a line of its own and the tools lose their captions. */
@media (width < 1100px) {
  .advice { flex-basis: 100%; order: 1; font-size: 13px; }
  .tools small { display: none; }
  .toasts { --toasts-inset: 104px 8px auto auto; }
  .figures div { min-width: 66px; }
}

@media (width < 840px) or (height < 500px) {
  .bar { gap: 4px; padding: 6px; }
  .bar .panel { flex-grow: 1; justify-content: space-around; padding-block: 3px; }
  .calendar { padding-inline: 8px; }
  .calendar h1 { font-size: 15px; }
  .calendar p { font-size: 10px; }
  .tools button { height: 34px; min-height: 0; gap: 3px; padding-inline: 5px; font-size: 13px; }
  .tools svg { width: 16px; height: 16px; }
  .controls button { width: 26px; min-width: 0; }
  .wind { gap: 4px; padding-inline: 2px; font-size: 11px; }
  .figures div { min-width: 58px; }
  .figures dt { font-size: 10px; }
  .figures dd { font-size: 15px; }
  .study { bottom: 94px; left: 6px; width: 230px; }
  .zoom { right: 0; bottom: 86px; }
}
