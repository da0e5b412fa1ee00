.without-undo :global(:is(button:not(.toast-dismiss), kbd)) { display: none }

/* Toasts float above a dialog, and would cover its buttons. They're back when it closes. */
:global(:root:has(:modal)) .toasts { display: none }
