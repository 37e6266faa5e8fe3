p { font-size: 0.8125rem; }

dl { display: grid; flex: 1; grid-template-columns: repeat(auto-fit, minmax(12.5rem, 1fr)); margin: 0; }
dl div { display: grid; align-content: center; padding-block: 0.5rem; border-top: 1px solid var(--rule); }
dt { color: var(--foreground); font-weight: 600; }
dd { margin: 0; color: var(--muted-foreground); font-size: 0.8125rem; }

.score { color: var(--foreground); font-size: 2rem; font-weight: 700; line-height: 1.2; }
.past_advice .score { font-size: 1.4rem; }
.better { color: var(--success); }
.worse { color: var(--destructive); }
