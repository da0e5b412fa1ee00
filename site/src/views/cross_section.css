svg { display: block; width: 100%; border-radius: 8px; font-size: 13px }
select { width: auto }

.measure { fill: none; stroke: #fffdf8 }
.base { fill: #fffdf8; font-weight: 600; text-anchor: middle }

.volunteer { fill: light-dark(#56706f, #7f9897) }
.plaster { fill: light-dark(#efe2c8, #8f8672); stroke: light-dark(#cfc6b4, #6d675c) }
.brickwork { fill: var(--brick) }
.door { fill: light-dark(#4f9484, #35695e) }
.crescent { fill: #c9392b }
