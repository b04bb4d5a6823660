form h2 { margin-block: 1rem 0 }
