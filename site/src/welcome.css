.welcome {
  display: grid;
  grid-template-columns: repeat(auto-fit, minmax(min(22rem, 100%), 1fr));
  align-content: center;
  align-items: center;
  gap: 2rem 3rem;
  max-width: 64rem;
  min-height: 100dvh;
  margin-inline: auto;
  padding: 1.5rem;
}

.picture { aspect-ratio: 9 / 4; overflow: hidden; border-radius: 18px }
h1 { font-size: 2.6rem }
p { font-size: 1.1rem; color: var(--muted-foreground) }
