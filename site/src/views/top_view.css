svg {
  display: block;
  width: 100%;
  margin-block-start: -0.45rem;
  border-radius: 8px;
  background: color-mix(in srgb, var(--earth) 16%, var(--sheet));
}

line { stroke: var(--earth); stroke-dasharray: 2 3 }
rect.bags, rect.recorded { stroke-width: 0.75 }
text { fill: var(--foreground); font-size: 11px; text-anchor: middle }
