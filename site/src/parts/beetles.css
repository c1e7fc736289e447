.beetle {
  display: block;
  width: var(--beetle-width);
  filter: drop-shadow(1px 1.5px 0.6px rgb(0 0 0 / 0.22));
}

@media screen and (prefers-color-scheme: dark) {
  .beetle { filter: brightness(1.45); }
}

.type-label { fill: var(--paratype-label); }
.type-label.red { fill: var(--type-label); }

.logo { width: 1.3rem; height: 1.95rem; color: var(--primary-text); }
.undrawn { align-self: center; padding-inline: 0.25rem; color: var(--muted-foreground); }

.picker { gap: 0; }
.pick { padding: 0.1rem; cursor: pointer; }
.pick.picked { background: light-dark(#d9efe3, #24493b); }

@media (hover: hover) {
  .pick:hover, .pick:has(~ .pick:hover) { background: light-dark(#c2e4d2, #2f5d4b); }
}
