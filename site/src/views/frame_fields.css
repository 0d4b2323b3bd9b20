.frame-fields { display: grid; grid-template-columns: 1fr 4rem 6rem; gap: .75rem; align-items: end }
.width { display: grid; grid-template-columns: 6rem 1fr; gap: .5rem; align-items: end }
label { font-size: .8125rem; white-space: nowrap }
.input { padding-inline-end: .5rem }
input { min-width: 0; width: 100% }
input[type=range] { height: 2.25rem }
