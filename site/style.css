@import "stet/look";

@palette { color: #ffd83d; gray: cool }

:root {
  --radius: 8px;
  --night: #0b1220;
  --panel: #152036;
  --line: #2a3957;
  --pen: #ffd83d;
  --alarm: #ff6b6b;
  --quiet: #a4b2cb;
}

body { background: radial-gradient(120% 40rem at 50% 0, #1a2c52, var(--night)) no-repeat var(--night) }

/* The page is as wide as it can be with the screens and the timeline in view together. */
main {
  display: grid; grid-template-columns: minmax(0, 1fr); gap: 10px;
  max-width: max(62rem, (100dvh - 360px) * 20 / 7); margin: 0 auto; padding: 10px 16px 40px; background: none;
}

.side-0 { --team: #5cc8ff }
.side-1 { --team: #ff9450 }

.masthead { display: grid; grid-template-columns: 1fr auto 1fr; align-items: center; gap: 8px 16px }
.choices { display: flex; justify-self: end; gap: 6px }
h1 { margin: 0; font-size: 1.2rem; font-weight: 900; font-style: italic; line-height: 1.1; text-transform: uppercase }
h1 em { color: var(--pen); white-space: nowrap }

.pair { display: grid; grid-template-columns: repeat(2, minmax(0, 1fr)); gap: 10px }

.panel { padding: 16px; border: 1px solid var(--line); border-radius: var(--radius); background: var(--panel); --background: var(--panel) }
.panel h2 { margin: 0 0 12px; color: var(--pen); font-size: 0.85rem; font-weight: 800; letter-spacing: 0.08em; text-transform: uppercase }

.your-doing table :is(th, td) { min-width: 0; padding-inline: 6px }

#screens { position: relative }

.welcome {
  z-index: 2; position: absolute; top: 13%; left: 50%; translate: -50%; display: grid; justify-items: center; gap: 8px;
  width: min(21rem, 86%); padding: 16px; border-top: 4px solid var(--pen); border-radius: var(--radius);
  background: #0b1220f2; box-shadow: 0 10px 40px #0009; text-align: center;
}
.welcome h2 { margin: 0; font-size: 1.5rem; font-style: italic; font-weight: 900; text-transform: uppercase }
.welcome p { margin: 0 }
.welcome button { min-height: 2.6rem; padding-inline: 28px; font-size: 1.1rem; font-weight: 800 }

@media (max-width: 860px) {
  .your-doing { grid-template-columns: minmax(0, 1fr) }
  main { padding-inline: 8px }
  .masthead { grid-template-columns: 1fr auto }
  .masthead > [role=group] { grid-area: 2 / 1 / 3 / 3 }
  h1 { font-size: 1rem }
}

@media (max-width: 640px) {
  .pair { grid-template-columns: minmax(0, 1fr); gap: 6px }
  .analysis { order: 1 }
  .welcome { top: 32% }
  .your-doing .panel { padding-inline: 10px }
  .your-doing table { font-size: 0.8rem }
  .your-doing table :is(th, td) { padding-inline: 4px }
}
