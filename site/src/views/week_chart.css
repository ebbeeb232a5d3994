figure { display: grid; margin: 0; padding-inline: 20px 16px; font-size: 0.8rem; color: var(--muted-foreground) }
svg { display: block; width: 100%; border-bottom: 1px solid var(--border) }
.work { height: var(--chart-height, 52px) }
.risk { height: calc(var(--chart-height, 52px) * 0.7) }
path { fill: var(--ink) }
line { stroke: var(--foreground); vector-effect: non-scaling-stroke }

.wanted { --ink: light-dark(#f0a79e, #8a3a32) }
.expected { --ink: light-dark(#e9e0c9, #3f392b) }
.done { --ink: light-dark(#b39c64, #a8945f) }
.at-risk { --ink: var(--exposed) }

/* Each level of the scale is a line across the lane, with its number in the margin. */
.lane { position: relative; margin-top: 8px }
.level { position: absolute; inset-inline: -20px 0; font: 10px/0 var(--font-digits) }
.level::after { content: ""; position: absolute; inset-inline: 20px 0; border-top: 1px dotted #8888 }
.left-at-risk { position: absolute; left: calc(100% + 3px); font: 700 12px/0 var(--font-digits); color: var(--foreground) }

.days { position: relative; height: 1.5em }
.days span { position: absolute; translate: -50% }

figcaption { display: flex; flex-wrap: wrap; gap: 0 14px; margin: 0; font-size: inherit }
figcaption span::before { content: ""; display: inline-block; width: 9px; height: 9px; margin-inline-end: 5px; border-radius: 2px; background: var(--ink) }

@media (forced-colors: active) {
  figcaption span::before { forced-color-adjust: none }
}
