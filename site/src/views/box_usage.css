.idle { display: grid; gap: .25rem; max-height: 12rem; overflow-y: auto; margin: 0; list-style: none; font-size: .875rem; overflow-wrap: anywhere }
.name { white-space: normal; overflow-wrap: anywhere }
