.verdict {
  position: relative;
  z-index: 6;
  display: flex;
  flex-wrap: wrap;
  gap: 0.5rem 1.75rem;
  align-content: center;
  align-items: center;
  padding: 1rem 1.25rem;
  border: 1px solid color-mix(in srgb, var(--outcome) 35%, transparent);
  border-radius: 14px;
  background: color-mix(in srgb, var(--outcome) 9%, var(--sheet));
}

.verdict > div { flex: 1 1 18rem }

h2 { color: var(--outcome); font-size: 1.5rem }
p { margin: 0 }

ul { margin: 0.25rem 0; padding-inline-start: 1.1rem; font-weight: 600 }
li { margin: 0 }

.figure { display: grid; font-size: 0.9rem }

strong {
  color: var(--outcome);
  font: 700 3.25rem / 1 var(--font-heading);
  font-variant-numeric: lining-nums;
  white-space: nowrap;
}

dl { display: flex; flex-wrap: wrap; gap: 0.25rem 1.4rem; margin: 0 }
dt { color: var(--muted-foreground); font-size: 0.8rem; font-weight: 400 }
dd { margin: 0; font-size: 1.1rem; font-weight: 700; white-space: nowrap }
