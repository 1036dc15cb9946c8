.settings { display: grid; grid-template-columns: repeat(5, 1fr) 1.3fr; gap: 0.75rem; align-items: end }
.settings > :first-child { grid-column: span 3 }
.settings input { width: 100%; min-width: 0 }

@media (max-width: 40rem) {
  .settings { grid-template-columns: 1fr 1fr }
  .settings > :first-child { grid-column: 1 / -1 }
}
