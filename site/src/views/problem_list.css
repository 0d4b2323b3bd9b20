.problems { display: grid; gap: .375rem; margin: 0; padding: 0; list-style: none; font-size: .875rem }
li { display: flex; align-items: baseline; gap: .5rem; margin: 0; overflow-wrap: anywhere }
.badge { flex: none; white-space: nowrap }
