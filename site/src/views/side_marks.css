.tag {
  position: absolute;
  padding: 0.05rem 0.5rem;
  border-radius: 1rem;
  font-size: 0.78rem;
  font-weight: 600;
  unicode-bidi: plaintext;
  white-space: nowrap;
}

.water-handle {
  right: 21%;
  display: flex;
  gap: 0.2rem;
  align-items: center;
  translate: 0 -50%;
  background: var(--water-deep);
  color: var(--sheet);
}

.water-handle.on-left { right: auto; left: 20% }

.peg {
  display: grid;
  place-items: center;
  width: 1.5rem;
  height: 1.5rem;
  translate: -50% 5px;
  border: 1.5px solid #4d3621;
  border-radius: 50%;
  background: #fffdf8;
  color: #4d3621;
  font-size: 0.75rem;
  font-weight: 700;
}

.peg::before { content: ""; position: absolute; bottom: 100%; height: 7px; border-left: 2px solid #fffdf8 }

.peg small {
  position: absolute;
  top: 100%;
  color: #fffdf8;
  font-size: 0.7rem;
  text-shadow: 0 0 3px black;
  white-space: nowrap;
  opacity: 0;
}

.peg:is(:hover, :focus, :active) small { opacity: 1 }

.lowest { position: absolute; pointer-events: none }
.lowest .tag { bottom: 8px; background: var(--outcome); color: var(--sheet) }

.lowest::before {
  content: "";
  position: absolute;
  bottom: 0;
  left: -6px;
  width: 12px;
  height: 9px;
  background: var(--outcome);
  clip-path: polygon(0 0, 100% 0, 50% 100%);
}

/* There's no room for two labels on a phone, so the water's handle moves to the gauge. */
@media (max-width: 40rem) {
  .water-handle, .water-handle.on-left { right: auto; left: 30px; padding: 0.3rem }
  .water-handle .words { display: none }
  .lowest .tag { font-size: 0.72rem }
}
