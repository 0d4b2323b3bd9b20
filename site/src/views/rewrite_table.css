small { display: block }
.advice { padding-block: .375rem; white-space: normal; overflow-wrap: anywhere }
