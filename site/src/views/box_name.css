.box-name { margin: 0; font-size: .75rem }
.badge { max-width: 100%; height: auto; margin-inline-end: .25rem; white-space: normal; overflow-wrap: anywhere }
