.squeezing { --color: #e9a227; }
.past_advice { --color: #c23a1c; }
.changeover { --color: light-dark(#dccdb2, #55493c); }
.bagging { --color: #5f9160; }
.reheating { --color: #4fb0e6; }

.legend { display: flex; flex-wrap: wrap; gap: 0.1rem 0.9rem; margin: 0; padding: 0; color: var(--muted-foreground); font-size: 0.8125rem; list-style: none; }
.legend li { display: flex; align-items: center; gap: 0.3rem; margin: 0; }
.key { width: 0.75rem; height: 0.75rem; border-radius: 3px; background: var(--color); }
.cross { color: var(--destructive); font-weight: 700; line-height: 1; }

.lanes { --label-width: 9.5rem; display: grid; gap: 0.25rem; }
.lane { display: grid; grid-template-columns: var(--label-width) minmax(0, 1fr); align-items: end; }
.lane small { display: block; color: var(--muted-foreground); line-height: 1.1; }

.track { position: relative; }

/* A mark's size is cross_size, in timeline.stet. */
.mark { position: absolute; bottom: 30px; width: 16px; height: 16px; font-size: 14px; line-height: 16px; text-align: center; translate: -50% 0; cursor: default; }

svg { display: block; width: 100%; height: 30px; border-radius: 4px; background: var(--page); }
path { stroke: var(--color); }
.press { stroke-width: 18; }
.heater { stroke-width: 10; }

.hours { position: relative; height: 1.1rem; margin-inline-start: var(--label-width); color: var(--muted-foreground); font-size: 0.75rem; }
.hours span { position: absolute; }
.hours span:not(:first-child) { translate: -50% 0; }

@media (width < 40rem) {
  .lanes { --label-width: 0rem; }
  .lane { display: block; }
  .lane p { display: flex; align-items: baseline; justify-content: space-between; }
}
