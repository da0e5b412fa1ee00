#side-view { position: relative }

svg { display: block; width: 100%; border-radius: 8px; font-size: 12px }

.sky { fill: var(--sky) }
.rule { stroke: var(--foreground); opacity: 0.07 }
.tick { fill: var(--foreground); text-anchor: end; font-size: 11px }

.missing { fill: none; stroke: var(--bag-edge); stroke-dasharray: 3 3; opacity: 0.45 }
.shadow { fill: var(--bag-edge) }
.wall { fill: var(--brick); stroke: var(--earth-edge) }
.aim { stroke: var(--foreground); stroke-dasharray: 7 5; opacity: 0.55 }

.tag {
  position: absolute;
  padding: 0.05rem 0.5rem;
  border-radius: 1rem;
  font-size: 0.78rem;
  font-weight: 600;
  white-space: nowrap;
  pointer-events: none;
}

.aim-tag { left: 84px; translate: 0 -50%; border: 1px solid var(--border); background: var(--sheet) }

.lowest { position: absolute }
.lowest .tag { bottom: 8px; background: var(--outcome); color: var(--sheet) }

.lowest::before {
  content: "";
  position: absolute;
  bottom: 0;
  left: -6px;
  width: 12px;
  height: 9px;
  background: var(--outcome);
  clip-path: polygon(0 0, 100% 0, 50% 100%);
}

.legend { display: flex; gap: 1rem; margin: 0; padding: 0; list-style: none; font-size: 0.85rem }
.legend li { display: flex; gap: 0.4rem; align-items: center; margin: 0 }

.key { width: 1.5rem; height: 0.8rem; border: 1px solid var(--bag-edge); border-radius: 0.4rem }
.key.laid { background: var(--bag-light) }
.key.missing { border-style: dashed }
