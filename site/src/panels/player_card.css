.player { display: grid; grid-template-columns: minmax(5.5rem, 28%) 1fr; align-items: start; gap: 16px }

.sticker {
  display: grid; grid-template: auto 1fr auto / 1fr auto; aspect-ratio: 5 / 6; padding: 8px;
  border: 3px solid white; border-radius: 10px; color: var(--night); rotate: -2deg; box-shadow: 0 6px 18px #0008;
  background: repeating-conic-gradient(#fff3 0 10deg, #fff0 0 20deg), radial-gradient(#fff, var(--team) 65%);
}
.shirt { font-size: 0.85rem; font-weight: 900 }
.rating { display: grid; font-size: 0.65rem; line-height: 1; text-align: right }
.rating b { font-size: 1.6rem; font-weight: 900 }
.photo, .rock { grid-column: 1 / 3; align-self: center }
.photo { filter: drop-shadow(0 4px 3px #0007) }
.rock { border-radius: 4px; background: var(--night); color: white; font-size: 0.7rem; font-weight: 700; text-align: center; text-transform: uppercase }

h3 { margin: 0; font-size: 1.6rem; font-weight: 900; font-style: italic; line-height: 1.1 }
p { margin: 2px 0 }
.standing { color: var(--team); font-weight: 700 }
dl { display: grid; grid-template-columns: repeat(auto-fit, minmax(max(6rem, 28%), 1fr)); gap: 5px; margin: 8px 0 0 }
dl > div { display: block; padding: 4px 8px; border-radius: 6px; background: var(--night) }
dt { color: var(--quiet); font-size: 0.7rem }
dd { margin: 0; font-size: 1.05rem; font-weight: 800; font-variant-numeric: tabular-nums }

.other { display: grid; grid-template-columns: minmax(5.5rem, 28%) 1fr; align-items: center; gap: 4px 16px; margin-top: 10px; padding-top: 8px; border-top: 1px solid var(--line) }
.other small { display: block; color: var(--quiet); font-size: 0.7rem }
.other b { display: block; color: var(--team); line-height: 1.2 }
.other dl { margin: 0 }

@media (max-width: 1000px) {
  .other { grid-template-columns: 1fr }
}
