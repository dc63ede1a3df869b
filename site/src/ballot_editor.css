label :global(:is(div, span):has(> input)), label :global(input) { width: 100% }
.strikes { --gap: 0.4rem; padding-top: 0.4rem }
.ballot small { white-space: normal }
