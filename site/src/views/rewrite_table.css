small { display: block }
.advice { padding-block: .375rem; white-space: normal; overflow-wrap: anywhere }
.box { width: max-content; max-width: 8rem; white-space: normal; overflow-wrap: anywhere }
.tools { flex-wrap: nowrap }
.tools button { flex: none }
