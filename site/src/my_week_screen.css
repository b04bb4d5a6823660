.to-diary { grid-column: 1; color: inherit; text-decoration: none }
