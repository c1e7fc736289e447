.beetle {
  display: block;
  width: var(--beetle-width, 1.4rem);
  filter: drop-shadow(1px 1.5px 0.6px rgb(0 0 0 / 0.22));
}

@media screen and (prefers-color-scheme: dark) {
  .beetle { filter: brightness(1.45); }
}

.type-label { fill: var(--paratype-label); }
.type-label.red { fill: var(--type-label); }

.logo { width: 1.3rem; height: 1.95rem; color: var(--primary-text); }
.undrawn { align-self: center; padding-inline: 0.25rem; color: var(--muted-foreground); }
