.kind-tag {
  display: inline-flex;
  gap: 0.4em;
  align-items: center;
  padding: 0.1em 0.65em 0.1em 0.55em;
  border-radius: 1em;
  background: color-mix(in srgb, var(--kind) 16%, transparent);
  font: 600 0.8rem/1.5 var(--font-sans);
  white-space: nowrap;
}

.kind-tag::before { content: ""; width: 0.6em; height: 0.6em; border-radius: 50%; background: var(--kind) }
