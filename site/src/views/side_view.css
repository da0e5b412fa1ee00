#side-view { position: relative; overflow: clip }

svg { display: block; width: 100%; border-radius: 8px; font-size: 12px }

.rule { stroke: var(--foreground); opacity: 0.07 }
.tick { fill: var(--foreground); text-anchor: end; font-size: 11px }

.missing { fill: none; stroke: var(--bag-edge); stroke-dasharray: 3 3; opacity: 0.45 }
.shadow { fill: var(--bag-edge) }
.gap { fill: var(--bag-light) }
.stripe { fill: var(--recorded) }
.wall { fill: var(--brick); stroke: var(--earth-edge) }
.aim { stroke: var(--foreground); stroke-dasharray: 7 5; opacity: 0.55 }

.legend { display: flex; flex-wrap: wrap; gap: 0.2rem 1rem; margin: 0; padding: 0; list-style: none; font-size: 0.85rem }
.legend li { display: flex; gap: 0.4rem; align-items: center; margin: 0 }

.key { width: 1.5rem; height: 0.8rem; border: 1px solid var(--bag-edge); border-radius: 0.4rem }
.key.to-lay { background: var(--bag-light) }
.key.laid { background: var(--recorded) }
.key.begun { background: repeating-linear-gradient(135deg, var(--recorded) 0 3px, var(--bag-light) 3px 6px) }
.key.missing { border-style: dashed }
.key.flood { height: 0; border: 0; border-top: 3px solid var(--water); border-radius: 0 }
.key.aimed { height: 0; border: 0; border-top: 2px dashed var(--muted-foreground); border-radius: 0 }

footer { display: flex; flex-wrap: wrap; gap: 0.25rem 1.5rem; justify-content: space-between }
