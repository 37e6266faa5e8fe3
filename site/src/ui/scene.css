.scene { overflow: hidden; border: 1px solid var(--rule); border-radius: 14px; background: var(--paper); }
svg { display: block; width: 100%; max-width: none; }

/* A phone shows only the trailer, since the line has a panel of its own. */
@media (width < 48rem) {
  svg { width: 152%; margin-left: -52%; }
}
