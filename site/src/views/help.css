.help { width: 46rem; max-width: calc(100vw - 1rem) }
h2:focus { outline: none }
dl { display: grid; grid-template-columns: 13.5rem 1fr; gap: .375rem 1rem }
dd { margin: 0 }
code { color: #ffd95e }

@media (max-width: 600px) {
  dl { grid-template-columns: 1fr; gap: .125rem }
  dd { margin-bottom: .5rem }
}
