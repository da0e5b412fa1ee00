.without-buttons :global(:is(button:not(.toast-dismiss), kbd)) { display: none }

/* Toasts move into an open dialog, and would cover its buttons. They're back when it closes. */
:global(dialog) .toasts { display: none }
