label :global(:is(div, span):has(> input)), label :global(input) { width: 100% }
