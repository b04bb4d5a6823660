.portrait { display: block; width: 100%; height: 100%; background: var(--sky) }

.coat-bay { --coat: #8a4f2d; --mane: #2c1f1a; --sky: #dfeadb }
.coat-chestnut { --coat: #b9622f; --mane: #843c19; --sky: #f7e8c9 }
.coat-black { --coat: #45403f; --mane: #1e1b1b; --sky: #f3ddcf }
.coat-gray { --coat: #d9d8d6; --mane: #8d8c90; --sky: #a9c6d3 }
.coat-palomino { --coat: #dba85a; --mane: #fbf1d9; --sky: #b9d4cd }
.coat-dun { --coat: #c4a072; --mane: #3d2f25; --sky: #e6e0ee }

.sun { fill: #fffdf4; opacity: 0.8 }
.hill { fill: #4f8457; opacity: 0.35 }
.fence { fill: none; stroke: #fffdf4; stroke-width: 4; opacity: 0.75 }
.coat { fill: var(--coat) }
.mane { fill: var(--mane) }
.shade { fill: #1c1210; opacity: 0.2 }
.marking { fill: #fffdf8 }
.eye { fill: #15100e }
.lines { fill: none; stroke: #15100e; stroke-width: 1.8; stroke-linecap: round; opacity: 0.6 }

.beside-portrait { display: grid; grid-template-columns: 17rem minmax(0, 1fr); align-items: start; gap: 1.25rem 2rem }
.frame { aspect-ratio: 3 / 2; overflow: hidden; border-radius: 14px }

@media (max-width: 44rem) {
  .beside-portrait { grid-template-columns: minmax(0, 1fr) }
  .frame { aspect-ratio: 9 / 4 }
}
