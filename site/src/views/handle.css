.handle { position: absolute; cursor: ns-resize; touch-action: none; user-select: none }
.handle:hover, .handle:focus-visible, .held { z-index: 1 }

/* A fingertip needs more room than the handle shows. */
.handle::after { content: ""; position: absolute; inset: -9px -5px }
