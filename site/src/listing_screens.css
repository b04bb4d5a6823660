form h2 { margin-block: 1rem 0 }
.fields { display: grid; grid-template-columns: repeat(auto-fit, minmax(12rem, 1fr)); align-items: start; gap: 1rem }
