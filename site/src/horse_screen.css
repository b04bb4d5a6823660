.introduction { display: grid; grid-template-columns: 17rem minmax(0, 1fr); align-items: start; gap: 1.25rem 2rem }
.introduction .stack { --gap: 0.7rem; max-width: 44rem }
.picture { aspect-ratio: 4 / 3; overflow: hidden; border-radius: 14px }
.price b { font-size: 1.3rem }

@media (max-width: 44rem) {
  .introduction { grid-template-columns: minmax(0, 1fr) }
  .picture { aspect-ratio: 9 / 4 }
}
