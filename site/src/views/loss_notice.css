.without-undo :global(:is(button:not(.toast-dismiss), kbd)) { display: none }
