.name-field :global(input) { width: 100% }
